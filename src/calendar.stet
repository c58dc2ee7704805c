// The workshop's date, which is in UTC.
import time { Date }

pub fn today() -> Date { time.date(Clock.now()) }
