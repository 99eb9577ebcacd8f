// What meters' and transformers' histories have in common. Each entry holds until the next, and
// loading an id again replaces its entry with the same date.
import sql { Row }
import time { Date }
import server/http
import ../batches { Code }

pub type EntryDay = Date where it.year >= 1, "can't be in the year 0"

// An entry's date in a query, which is "always" if it has none.
pub type Since { pub readonly day: Date? }

pub Since is Shown {
  fn text(self) -> Text {
    if @day is some(day) { "{day}" } else { "always" }
  }
}

pub Since is FromText {
  misfit = "must be a date, or always"

  fn read(text: Str) -> Since? {
    if text == "always" { return Since { day: none } }
    Since { day: try EntryDay.of(try Date.parse(text)) }
  }
}

pub data OneEntry is http.Query { id: Code, from: Since }
pub data IdRow is Row { id: Text }

// An entry, and the day on which the next one begins.
pub data Followed<R> { entry: R, next: Date }
pub Followed<R: Row> is Row

// Returns the entries of these ids whose `until` isn't where the next begins. `owner` is the column
// with the id.
//
// Each table mends those by an insert that conflicts on every row, and so adds none. The library
// allows no `update … from`, so an update would have to run a subquery for each entry. An insert
// has to write out its columns, which is why the tables can't share one.
pub fn wrongly_ended<T: sql.Named, R: Row>(
  entries: sql.Writable<T, sql.Everyone>,
  owner: sql.Fragment<T>,
  ids: [Text],
) -> sql.Rows<Followed<R>> {
  """
    select * from (
      select *, lead(since, 1, 'infinity') over (partition by {owner} order by since) as next
      from {entries} where {owner} = any({ids})
    ) entry
    where until <> next
    """
}
