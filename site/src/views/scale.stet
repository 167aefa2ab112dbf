// The timeline's scale, which runs from the start of the blackout to `span`.
import ../rules/power { Time, horizon }

const most_marks = 6
const minutes_between_marks = [1, 2, 5, 10, 15, 30, 60, 120, 240]

pub data Scale { span: Time, step: Int }

// The finest scale that has room for `last`.
pub fn Scale.fitting(last: Time) -> Scale {
  minutes = minutes_between_marks.first_where(it => it * 60 * most_marks >= last)
  step = (minutes else panic("the coarsest scale covers a day")) * 60
  Scale { span: min(max(last, 1).round_up(step), horizon), step }
}

pub fn Scale.marks(self) -> List<Int> { List.filled_by(@span / @step, at => at * @step) }

// How far along a time is, from 0 to 100. Later times are at the end.
pub fn Scale.percent(self, time: Int) -> F64 { 100.0 * F64(min(time, @span)) / F64(@span) }

expect Scale.fitting(0) == Scale { span: 60, step: 60 }
expect Scale.fitting(1801).marks() == [0, 600, 1200, 1800]
expect Scale.fitting(horizon) == Scale { span: horizon, step: 14_400 }
