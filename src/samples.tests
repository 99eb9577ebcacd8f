// Short ways to write events in tests.
import ./pairing { Event }

pub fn minute(n: Int) -> Moment { Moment.epoch() + 1m * n }

// A meter's transformer is the first letter of its id.
pub fn off(meter: Str, at: Int) -> Event {
  Event { transformer: meter[..1], meter, at: minute(at), kind: :off }
}

pub fn on(meter: Str, at: Int) -> Event { Event { ..off(meter, at), kind: :on } }
