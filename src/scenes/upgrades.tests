// Databases that an older build filled.
import random
import sql
import server/scenarios { kill, set_peer, start, wait }
import ../main { upgrade, with_older_database }
import ../world { World }
import ./drawn { expect_interruptions }
import ./history { expect_move, expect_no_move }
import ./records { event, from_the, line, meter, off, on, transformer }
import ./setup { add_account, save }
import ./shown { planned_meters, summaries, year_of }

with main

const one_street: Sql = """
  insert into town values ('todi', 'Todi');
  insert into street values ('todi', 'via roma', 'Via Roma')
  """

// These are the rows that the build before the 14-day rule saved. Each letter has a transformer and
// a line. On d, none is over 14 days, but the long pairs of d3 and d4 kept d1's from being split.
const older_rows: Sql = """
  insert into line select id, 'Umbria' from unnest(array['a', 'b', 'c', 'd']) id;
  insert into transformer select id, id from line;
  insert into meter select id || n, id, 'todi', 'via roma' from transformer, generate_series(1, 6) n;
  insert into planned_work values ('W1', null, 'c', '2025-03-04 08:00Z', '2025-03-04 12:00Z');
  insert into interruption
    (meter, started_at, ended_at, start_estimated_from, end_estimated_from, minutes)
  values
    ('a1', '2025-01-10 09:00:00Z', '2025-06-10 09:30Z', null, null, 217470),
    ('a2', '2025-01-10 09:00:00Z', '2025-06-10 09:30Z', null, 'a1', 217470),
    ('b1', '2025-01-10 09:00:00Z', '2025-06-10 09:30Z', null, null, 217470),
    ('b2', '2025-01-10 09:00:00Z', '2025-01-10 09:40Z', null, null, 40),
    ('c1', '2025-03-04 07:59:58Z', '2025-03-04 12:00Z', null, null, 240.03),
    ('c2', '2025-03-04 07:55:00Z', '2025-03-04 12:00Z', null, null, 245),
    ('c3', '2025-03-04 07:54:59Z', '2025-03-04 12:00Z', null, null, 245.02),
    ('c4', '2025-03-04 07:56:00Z', '2025-03-04 08:00Z', null, null, 4),
    ('c5', '2025-03-04 12:00:00Z', '2025-03-04 12:10Z', null, null, 10),
    ('c6', '2025-03-04 11:00:00Z', '2025-03-04 15:00Z', null, null, 240),
    ('d1', '2025-01-10 09:00:00Z', '2025-01-14 09:30Z', null, null, 5790),
    ('d2', '2025-01-10 09:00:00Z', '2025-01-10 09:40Z', null, null, 40),
    ('d2', '2025-01-14 09:00:00Z', '2025-01-14 09:30Z', null, null, 30),
    ('d2', '2025-06-10 09:00:00Z', '2025-06-10 09:30Z', null, null, 30),
    ('d3', '2025-01-10 09:00:00Z', '2025-01-10 09:40Z', null, 'd2', 40),
    ('d3', '2025-06-10 09:00:00Z', '2025-06-10 09:30Z', 'd2', null, 30),
    ('d4', '2025-01-10 09:00:00Z', '2025-01-10 09:40Z', null, 'd2', 40),
    ('d4', '2025-06-10 09:00:00Z', '2025-06-10 09:30Z', 'd2', null, 30);
  insert into event
    select meter, started_at, 'off' from interruption where start_estimated_from is null
    union select meter, ended_at, 'on' from interruption where end_estimated_from is null
  """

test "the first reports on an older build's database follow today's rules" {
  with_older_database(:before_14_day_rule, [one_street, older_rows], () => {
    upgrade()
    elena = add_account("elena", "engineer")
    expect year_of(elena, "&line=a") == "0 0.00 0 0.00 3"
    expect year_of(elena, "&line=b") == "2 80.00 1 40.00 1"
    expect year_of(elena, "&line=c") == "3 259.02 0 0.00 0"
    expect planned_meters(elena) == "c1 c2 c6"
    expect summaries(elena, "?meter=d1") == ["d1 01-10 40.00 from d2", "d1 01-14 30.00 from d2"]
  })
}

// What was saved is from before the last few outages, so it's wrong in all kinds of ways.
test "whatever an older build saved, the first report is what the records imply" (seed: u64) {
  set_time_limit(5m)

  var rng = random.new(seed), model = World(has_dates: false)
  _ = model.build(edit rng)
  for _ in 0..20 { _ = model.change(edit rng) }
  saved = model.interruptions()
  for _ in 0..4 { _ = model.add_outage(edit rng) }

  with_older_database(:before_14_day_rule, model.inserts(saved), () => {
    upgrade()
    expect_interruptions(add_account("elena", "engineer"), model)
  })
}

// These are the rows that the build before entries saved for `events_around_a_move`.
const undated_rows: Sql = """
  insert into town values ('narni', 'Narni');
  insert into street values ('narni', 'corso', 'Corso');
  insert into line values ('L1', 'Umbria'), ('L2', 'Umbria');
  insert into transformer values ('T1', 'L1'), ('T2', 'L2');
  insert into meter values ('A', 'T1', 'todi', 'via roma'), ('B', 'T1', 'todi', 'via roma'),
    ('C', 'T2', 'narni', 'corso'), ('D', 'T2', 'narni', 'corso');
  insert into interruption (meter, started_at, ended_at, end_estimated_from, minutes) values
    ('A', '2025-01-03 09:00Z', '2025-01-03 10:00Z', null, 60),
    ('B', '2025-01-03 09:00Z', '2025-01-03 10:00Z', 'A', 60),
    ('A', '2025-01-08 09:00Z', '2025-01-08 09:30Z', null, 30),
    ('B', '2025-01-08 09:00Z', '2025-01-08 09:30Z', 'A', 30),
    ('C', '2025-01-08 09:00Z', null, null, null);
  insert into event select meter, started_at, 'off' from interruption
    union select meter, ended_at, 'on' from interruption where meter = 'A'
  """

test "an older build's records become undated entries, with the same figures" {
  with_older_database(:before_entries, [one_street, undated_rows], () => {
    upgrade()
    elena = add_account("elena", "engineer")
    expect_no_move(elena)
    save(elena, "meters", [from_the(6, meter("A", "T2"))])
    expect_move(elena)
  })
}

// Each of these transformers has one meter, with an outage of months.
const older_district: Sql = """
  insert into line values ('L1', 'Umbria');
  insert into transformer select n, 'L1' from generate_series(1, 45) n;
  insert into meter select id, id, 'todi', 'via roma' from transformer;
  insert into event select id, timestamptz '2025-01-10 09:00Z', 'off' from meter;
  insert into event select id, timestamptz '2025-06-10 09:30Z', 'on' from meter;
  insert into interruption (meter, started_at, ended_at, minutes)
    select id, '2025-01-10 09:00Z', '2025-06-10 09:30Z', 217470 from meter
  """

// The slow database makes an upgrade take seconds, as a large one does.
test "an upgrade that's cut short is finished before the first report" {
  set_time_limit(5m)

  killed_after = 1s * each(0..12)
  with_older_database(:before_14_day_rule, [one_street, older_district], () => {
    set_peer("sql", :slow(100ms))
    start([])
    wait(killed_after)
    kill()

    upgrade()
    expect year_of(add_account("elena", "engineer")) == "0 0.00 0 0.00 90"
  })
}
