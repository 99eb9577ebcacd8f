// Short ways to write events in tests.
import ./pairing { Event }
import ./stays { Entry }

pub fn minute(n: Int) -> Moment { Moment.epoch() + 1m * n }

// A meter's transformer is the first letter of its id.
pub fn undated_entries(events: [Event]) -> List<Entry> {
  Set.of(events.map(it => it.meter))
    .map(meter => Entry { meter, start: none, transformer: meter[..1] })
}

pub fn off(meter: Str, at: Int) -> Event { Event { meter, at: minute(at), kind: :off } }

pub fn on(meter: Str, at: Int) -> Event { Event { ..off(meter, at), kind: :on } }
