// How both benchmarks report their times, and how the scripts in test/ check theirs.

pub fn summary(times: [Duration]) -> Text {
  micros = times.map(time => time.micros()).sorted()
  "median {micros[micros.size / 2]} us, 99% within {micros[micros.size * 99 / 100]} us"
}

pub const default_tries = 5

pub fn best_time<E>(work: fn() fails E, tries: Size = default_tries) -> Duration fails E {
  var best = 24h
  for _ in 0..tries {
    start = Clock.monotonic()
    work()
    best = min(best, Clock.monotonic() - start)
  }

  best
}

pub data TooSlow { what: Text, time: Duration, yardstick: Duration }

// The slack is how many times longer than its yardstick the work may take.
pub fn compare(what: Str, time: Duration, yardstick: Duration, slack: Size = 10) {
  Console.print("{what}: {time}, against {yardstick}")
  if time > yardstick * slack { fail TooSlow { what, time, yardstick } }
}
