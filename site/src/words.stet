// How times and lists are written.

// A time since the mains failed, as a stopwatch shows it.
pub fn clock(seconds: Int) -> Text {
  (minutes, rest) = (seconds / 60, (seconds % 60).zero_pad(2))
  if minutes < 60 {
    "{minutes}:{rest}"
  } else {
    "{minutes / 60}:{(minutes % 60).zero_pad(2)}:{rest}"
  }
}

expect [0, 65, 3599, 3600, 86_400].map(clock) == ["0:00", "1:05", "59:59", "1:00:00", "24:00:00"]
