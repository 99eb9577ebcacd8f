// Engineers load records in batches, each of which is saved whole or not at all.
import error
import json { Json }
import sql
import time { Date }
import server/db { Tx }
import server/http

// This has room for about 100,000 events. The time includes the wait for a turn. The
// memory and the CPU time are for the longest history of one transformer, and only one change runs
// at a time.
pub const limits = http.Options { max_body: 8 << 20, memory: 2 << 30, cpu: 60s, time_limit: 5m }

// The utility's own id for a line, a transformer, a meter or a planned work.
pub type Code = Text where 1 <= it.char_count() <= 100

// Names a record in the query, since a path can't hold every Code, such as ".." or one with a tab.
pub data ById is http.Query { id: Code }

pub data Saved is Json { saved: Int }

// Returns those of `ids` that have been loaded. The table has to have a column `id`.
pub fn known<T: sql.Named>(edit tx: Tx, rows: sql.Rows<T>, ids: [Text]) -> Set<Text> {
  Set.of(tx.all<Text>("select id from {rows} where id = any({ids})"))
}

// What's wrong with a batch. One reply lists it all, so that it can be put right in one go.
pub type Problems { list: Literal, found: List<error.Problem> = [] }

// `list` is the name of the body's field that holds the records.
pub fn Problems.new(list: Literal) -> Problems { Problems { list } }

pub fn Problems.add(edit self, index: Int, field: Literal, reason: error.Sentence) {
  @found.push(error.Problem { field: "{@list}[{index}].{field}", reason })
}

// `keys` has each record's id, and its `from` if it has one. An id may have a record for each date,
// and one with none.
pub fn Problems.check_unique(edit self, keys: [(Text, Date?)]) {
  var seen = Set<(Text, Date?)>()
  for index, key in keys {
    if seen.add(key) { continue }
    if key.1 is none {
      @add(index, "id", "is in this batch twice")
    } else {
      @add(index, "from", "is in this batch twice for that id")
    }
  }
}

pub fn Problems.refuse_if_any(take self) {
  if @found.is_empty() { return }
  fail error.with_problems(error.bad_request("nothing was saved"), @found)
}
