// Which region each line is in. That has no date, so loading a line again replaces its record.
import json { Json }
import sql { Row }
import server/db { Tx }
import server/http
import server/verbs { Verbs }
import ../access { Engineer, Turn }
import ../batches { Code, Problems, Saved }

pub fn add_routes(edit router: http.Router<Text>) {
  router.with(batches.limits, group => {
    group.write("POST /lines", (by: Engineer, new: NewLines) => by.in_turn(new, load_lines))
  })
}

data Line is Json, Row { id: Code, region: Code }
data NewLines is Json { lines: List<Line> }

fn load_lines(turn: Turn, edit tx: Tx, new: NewLines) -> Saved {
  var problems = Problems("lines")
  problems.check_unique(new.lines.map(line => (line.id, none)))
  problems.refuse_if_any()

  saved = tx.insert_all(turn.lines(), new.lines, "(id) do update set region = excluded.region")
  Saved { saved }
}
