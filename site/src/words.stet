// How times and lists are written.

// A time since the mains failed, as a stopwatch shows it.
pub fn clock(seconds: Int) -> Text {
  (minutes, rest) = (seconds / 60, (seconds % 60).zero_pad(2))
  if minutes < 60 {
    "{minutes}:{rest}"
  } else {
    "{minutes / 60}:{(minutes % 60).zero_pad(2)}:{rest}"
  }
}

expect [0, 65, 3599, 3600, 86_400].map(clock) == ["0:00", "1:05", "59:59", "1:00:00", "24:00:00"]

// A length of time, which is spelled out so that it isn't taken for a time on the clock.
pub fn span(seconds: Int) -> Text {
  parts = [(seconds / 3600, "h"), (seconds / 60 % 60, "min"), (seconds % 60, "s")]
  if seconds == 0 { return "0 s" }
  parts.filter(((count, _)) => count > 0).map(((count, unit)) => "{count} {unit}").join(" ")
}

expect [0, 45, 120, 150, 3660].map(span) == ["0 s", "45 s", "2 min", "2 min 30 s", "1 h 1 min"]

pub fn signed_span(seconds: Int) -> Text {
  if seconds < 0 { "−{span(-seconds)}" } else { "+{span(seconds)}" }
}

pub fn listed(names: [Text]) -> Text {
  if names.size < 2 { return names.join("") }
  "{names[..names.size - 1].join(", ")} and {names[names.size - 1]}"
}

expect listed(["a"]) == "a" and listed(["a", "b", "c"]) == "a, b and c"
