// How both benchmarks report their times.

pub fn summary(times: [Duration]) -> Text {
  micros = times.map(time => time.micros()).sorted()
  "median {micros[micros.size / 2]} us, 99% within {micros[micros.size * 99 / 100]} us"
}
