// Lays out a chart of one figure over a probe's last two minutes, in the units of its SVG.
import ./figures { Figure }
import ./reading { Deed, Reading }
import ./record { history_seconds }

// The edges of the plot. Its labels go round them.
pub const left = 36.0
pub const right = 316.0
pub const top = 12.0
pub const bottom = 66.0

// About the most that a letter of a caption takes.
const letter_width = 5.2

// A labeled line of the scale.
pub data Level { key label: Text, y: F64 }

// An upright line for an action. Those of one second share the plot's height.
pub data Flag { second: Int, deed: Deed, x: F64, from: F64, to: F64 }

// Names the actions of one flag, or of several that are too close together to be named apart.
// Each word has the color of its flags.
pub data Caption { x: F64, deeds: List<Deed> }

// `from` and `to` are the seconds at the plot's edges, and `line` is an SVG path.
pub data Chart {
  from: Int,
  to: Int,
  levels: List<Level>,
  line: Text,
  flags: List<Flag>,
  captions: List<Caption>,
}

// The scale goes from `low` to `high`, which are whole numbers of steps. A step is `step`
// thousandths.
data Scale { low: Int, high: Int, step: Int }

// The finest scale with at most three round steps that has zero and all of these values.
fn Scale.of(values: [F64], figure: Figure) -> Scale {
  thousandths =
    values.map(value => (value * 1000.0).round().to_int() else panic("a figure is finite"))
  (least, most) = (min(thousandths.min() else 0, 0), max(thousandths.max() else 0, 0))
  if least == most { return Scale { low: 0, high: 1, step: 1000 } }
  var power = 10.pow(3 - figure.places)
  loop {
    for step in [power, power * 2, power * 5] {
      (low, high) = (least.floor_div(step), most.ceil_div(step))
      if high - low <= 3 { return Scale { low, high, step } }
    }

    power *= 10
  }
}

fn Scale.y(self, value: F64) -> F64 {
  bottom - (value * 1000.0 / F64(@step) - F64(@low)) / F64(@high - @low) * (bottom - top)
}

fn Scale.levels(self) -> List<Level> {
  places = [1000, 100, 10].count(unit => @step < unit)
  List.filled_by(@high - @low + 1, k => {
    value = F64((@low + k) * @step) / 1000.0
    Level { label: value.to_fixed(places), y: @y(value) }
  })
}

pub fn Chart.of(history: [Reading], figure: Figure) -> Chart {
  to = max(history.last()?.second else 0, history_seconds)
  scale = Scale.of(history.filter_map(taken => figure.in_reading(taken)), figure)
  var line = "", is_joined = false, flags = List<Flag>(), captions = List<Caption>()
  for taken in history {
    x = right - F64(to - taken.second) / F64(history_seconds) * (right - left)
    value = figure.in_reading(taken)

    // The line has a gap wherever the card had a dash. The "h0" makes a lone point show.
    if value is some(known) {
      point = "{x.to_fixed(1)} {scale.y(known).to_fixed(1)}"
      line.add(if is_joined { "L{point}" } else { "M{point}h0" })
    }

    is_joined = value is not none
    if taken.actions.is_empty() { continue }
    height = (bottom - top) / F64(taken.actions.size)
    for k, deed in taken.actions {
      from = top + F64(k) * height
      flags.push(Flag { second: taken.second, deed, x, from, to: from + height })
    }

    add_caption(edit captions, Caption { x, deeds: taken.actions })
  }

  Chart { from: to - history_seconds, to, levels: scale.levels(), line, flags, captions }
}

fn Caption.width(self) -> F64 { F64(reading.names(@deeds).size + 1) * letter_width }

// It starts at its first flag, unless it would then run off the chart.
pub fn Caption.start(self) -> F64 { min(@x, right - @width()) }

fn add_caption(edit captions: List<Caption>, take added: Caption) {
  while captions.last() is some(last) and last.start() + last.width() > added.start() {
    added = Caption {
      x: last.x,
      deeds: last.deeds + added.deeds.filter(deed => not last.deeds.has(deed)),
    }

    _ = captions.pop()
  }

  captions.push(added)
}
