// A chart's axis, which runs between round numbers.
import ./wording { share }

pub type Axis { low: Int, high: Int, step: Int }

// The axis has at most `steps` steps, and at least one.
pub fn Axis.covering(values: [Int], steps: Int) -> Axis {
  require steps >= 2

  (least, most) = (values.min() else 0, values.max() else 0)
  var unit = 1
  loop {
    for step in [unit, 2 * unit, 5 * unit] {
      low = least.floor_div(step) * step
      high = max(most.ceil_div(step) * step, low + step)
      if high - low <= steps * step { return Axis { low, high, step } }
    }

    unit *= 10
  }
}

pub fn Axis.ticks(self) -> List<Int> {
  List.filled_by((@high - @low) / @step + 1, at => @low + at * @step)
}

// From 0 at its low end to 100 at its high one.
pub fn Axis.place(self, value: Int) -> F64 { share(value - @low, @high - @low) }

// As short as it can be while the ticks still differ.
pub fn Axis.label(self, tick: Int) -> Text {
  if @step >= 1_000_000 { return "{tick / 1_000_000}M" }
  if @step >= 10_000 and @high >= 1_000_000 {
    return "{(F64(tick) / 1_000_000.0).to_fixed(if @step >= 100_000 { 1 } else { 2 })}M"
  }

  if @step >= 1000 { "{(tick / 1000).with_commas()}k" } else { tick.with_commas() }
}
