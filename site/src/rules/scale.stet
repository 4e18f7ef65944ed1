// The scale that the schedule's bars are drawn on.

// As many dates as fit side by side on a phone.
const max_labels = 4

// Equal columns of `step` days. `labels` has the first day of each.
pub data Scale { step: Int, labels: List<Int> }

pub fn scale_for(finish: Int) -> Scale {
  require finish >= 1

  // It holds the whole schedule, and its last column isn't empty.
  claim (result.labels.size - 1) * result.step < finish <= result.labels.size * result.step
  claim result.labels.size <= max_labels
  claim every i, day in result.labels { day == 1 + i * result.step }

  step = finish.ceil_div(max_labels)
  Scale { step, labels: List.filled_by(finish.ceil_div(step), i => 1 + i * step) }
}

// How much of the scale's width this many days take.
pub fn Scale.percent(self, days: Int) -> F64 { 100.0 * F64(days) / F64(@step * @labels.size) }

expect scale_for(1).labels == [1] and scale_for(5).labels == [1, 3, 5]
expect scale_for(12).labels == [1, 4, 7, 10] and scale_for(12).percent(3) == 25.0
