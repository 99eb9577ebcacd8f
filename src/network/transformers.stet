// Which line feeds each transformer, on each day.
import error
import json { Json }
import sql { Row }
import time { Date }
import server/db { Tx }
import server/http
import server/verbs { Verbs }
import ../access { Employee, Engineer, Turn }
import ../batches { ById, Code, Problems, Saved }
import ../queries { Only }
import ./histories { EntryDay, Followed, IdRow, OneEntry, wrongly_ended }

pub fn add_routes(edit router: http.Router<Text>) {
  router.with(batches.limits, group => {
    group.write(
      "POST /transformers",
      (by: Engineer, new: NewTransformers) => by.in_turn(new, load_transformers),
    )
    group.write(
      "DELETE /transformer-history",
      (by: Engineer, one: OneEntry, _: Only<OneEntry>) => by.in_turn(
        one, withdraw_transformer_entry,
      ),
    )
  })

  router.read("GET /transformer-history", show_transformer_history)
}

data Transformer is Json { id: Code, from: EntryDay?, line: Code }
data NewTransformers is Json { transformers: List<Transformer> }
data TransformerRow is Row { transformer: Text, from_day: Date?, line: Text }

fn load_transformers(turn: Turn, edit tx: Tx, new: NewTransformers) -> Saved {
  lines = batches.known(
    edit tx,
    turn.stored_lines(),
    new.transformers.map(transformer => transformer.line),
  )
  var undated =
    batches.known(edit tx, turn.stored_transformers(), new.transformers.map(it => it.id))
  undated.extend(new.transformers.filter(it => it.from is none).map(it => it.id))

  var problems = Problems("transformers")
  problems.check_unique(new.transformers.map(it => (it.id, it.from)))
  for index, transformer in new.transformers {
    if not lines.has(transformer.line) { problems.add(index, "line", "hasn't been loaded") }
    if not undated.has(transformer.id) {
      problems.add(index, "from", "needs the transformer to have an undated entry too")
    }
  }

  problems.refuse_if_any()

  Saved { saved: save_transformers(turn, edit tx, new.transformers) }
}

fn save_transformers(turn: Turn, edit tx: Tx, entries: [Transformer]) -> Int {
  _ = tx.insert_all(turn.transformers(), entries.map(it => IdRow { id: it.id }), "(id) do nothing")
  saved = tx.insert_all(
    turn.transformer_entries(),
    entries.map(it => TransformerRow { transformer: it.id, from_day: it.from, line: it.line }),
    "(transformer, since) do update set line = excluded.line",
  )
  link_transformer_entries(turn, edit tx, entries.map(it => it.id))
  saved
}

// Ends each of these transformers' entries where the next begins.
fn link_transformer_entries(turn: Turn, edit tx: Tx, ids: [Text]) {
  entries = turn.transformer_entries()
  wrong: sql.Rows<Followed<TransformerRow>> = wrongly_ended(entries, "transformer", ids)
  tx.execute("""
    insert into {entries} (transformer, from_day, line, until)
    select transformer, from_day, line, next from {wrong} entry
    on conflict (transformer, since) do update set until = excluded.until
    """)
}

fn withdraw_transformer_entry(turn: Turn, edit tx: Tx, entry: OneEntry) {
  if entry.from.day is none
      and batches.known(edit tx, turn.stored_transformers(), [entry.id]).has(entry.id) {
    fail error.conflict("a transformer needs its undated entry", code: "entry_needed")
  }

  tx.must_change("""
    delete from {turn.transformer_entries()}
    where transformer = {entry.id} and from_day = {entry.from.day}
    """)
  link_transformer_entries(turn, edit tx, [entry.id])
}

data TransformerEntry is Row { id: Text, from_day: Date?, line: Text }

TransformerEntry is Json {
  writes_null = true
  from_day as "from"
}

data TransformerHistory is Json { items: List<TransformerEntry> }

fn show_transformer_history(employee: Employee, one: ById, _: Only<ById>) -> TransformerHistory {
  items = db.all<TransformerEntry>("""
    select transformer as id, from_day, line from {employee.transformer_entries()}
    where transformer = {one.id} order by since
    """)
  if items.is_empty() { fail error.not_found() }
  TransformerHistory { items }
}
