// Planned works. An interruption is planned if it begins during one, or just before, on its
// transformer or its line. That's decided when it's read, by `joins.interruptions_of`, so works
// may be loaded before or after their events.
import json { Json }
import sql { Row }
import server/db { Page, Tx }
import server/http
import server/verbs { Verbs }
import ./access { Employee, Engineer, Turn }
import ./batches { ById, Code, Problems, Saved }
import ./queries { Only, Paging }

pub fn add_routes(edit router: http.Router<Text>) {
  router.with(batches.limits, group => {
    group.write("POST /planned-works", (by: Engineer, new: NewWorks) => by.in_turn(new, load_works))
    group.write(
      "DELETE /planned-works/:id*",
      (by: Engineer, id: http.WithSlashes) => by.in_turn(id.text, cancel_work),
    )
    group.write(
      "DELETE /planned-works",
      (by: Engineer, one: ById, _: Only<ById>) => by.in_turn(one.id, cancel_work),
    )
  })

  router.read("GET /planned-works", list_works)
}

// The rule, as a condition on a row of `planned_work` and a row of `interruption`.
//
// Meters' clocks drift, so an interruption may begin five minutes early, unless it's over by the
// time that the work starts. One whose start is unknown goes by its end, with no such allowance.
pub const work_covers_interruption: Sql = """
  starts_at <= coalesce(interruption.started_at + interval '5 minutes', interruption.ended_at)
  and interruption.dated_at < ends_at
  and (interruption.status = 'unresolved' or starts_at < interruption.ended_at)
  """

data Work is Json, Row {
  id: Code,
  line: Code?,
  transformer: Code?,
  starts_at: Moment,
  ends_at: Moment,
}

data NewWorks is Json { planned_works: List<Work> }

fn load_works(turn: Turn, edit tx: Tx, new: NewWorks) -> Saved {
  works = new.planned_works
  lines = batches.known(edit tx, turn.stored_lines(), works.filter_map(work => work.line))
  transformers =
    batches.known(edit tx, turn.stored_transformers(), works.filter_map(work => work.transformer))

  var problems = Problems("planned_works")
  problems.check_unique(works.map(work => (work.id, none)))
  for index, work in works {
    match (work.line, work.transformer) {
      (some(line), none) => if not lines.has(line) {
        problems.add(index, "line", "hasn't been loaded")
      }
      (none, some(id)) => if not transformers.has(id) {
        problems.add(index, "transformer", "hasn't been loaded")
      }
      else => problems.add(index, "line", "or transformer is needed, but not both")
    }

    if work.ends_at <= work.starts_at { problems.add(index, "ends_at", "must be after starts_at") }
  }

  problems.refuse_if_any()

  saved = tx.insert_all(turn.planned_works(), works, """
    (id) do update set line = excluded.line, transformer = excluded.transformer,
      starts_at = excluded.starts_at, ends_at = excluded.ends_at
    """)
  Saved { saved }
}

fn list_works(employee: Employee, paging: Paging, _: Only<Paging>) -> Page<Work> {
  db.page<Work>(employee.planned_works(), "starts_at, id", paging.page())
}

fn cancel_work(turn: Turn, edit tx: Tx, id: Text) {
  tx.must_change("delete from {turn.planned_works()} where id = {id}")
}
