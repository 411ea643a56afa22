// Maps the seconds of the hour across the chart's width.
import ../rules/timing { hour }

pub data Scale { from: Int, to: Int }

// There's room on the left for the first bar's time, and on the right for the usual overruns, so
// that the scale seldom changes when she answers.
pub fn covering(opens_at: Int, ends_at: Int) -> Scale {
  margin = (hour - opens_at) / 6
  Scale { from: opens_at - margin, to: max(hour + max(80, margin), ends_at + 5) }
}

pub fn Scale.percent(self, at: Int) -> F64 { 100.0 * F64(at - @from) / F64(@to - @from) }

// Whole minutes, counted from the hour, and thinned out until their labels fit on a phone. The last
// keeps clear of the edge.
pub fn Scale.ticks(self) -> List<Int> {
  step = 60 * (@to - @from).ceil_div(9 * 60)
  first = hour - (hour - @from) / step * step
  List.filled_by((@to - step / 3 - first) / step + 1, i => first + i * step)
}

expect covering(3300, 3600) == Scale { from: 3250, to: 3680 }
expect Scale { from: 3410, to: 3680 }.ticks() == [3420, 3480, 3540, 3600, 3660]
expect Scale { from: 3000, to: 3700 }.ticks() == [3000, 3120, 3240, 3360, 3480, 3600]
