// The last hour of readings, for the charts.
import ./readings { Readings }
import ./ticks { ticks_per_hour }

pub const ticks_per_entry = 12
const most_entries = ticks_per_hour / ticks_per_entry + 1

// A chart is this many units wide and high.
pub const chart_width = 300
pub const chart_height = 100

// `asked` and `current` are in C.
pub data Entry { gauge: F64, charge: F64, asked: F64, current: F64 }

pub type History { entries: List<Entry> = [] }

pub fn History.new() -> History { History {} }

pub fn History.record(edit self, now: Readings) {
  if @entries.size >= most_entries { _ = @entries.remove(0) }
  asked = F64(now.rate) / 10
  @entries.push(Entry { gauge: now.gauge, charge: now.charge, asked, current: now.current })
}

// The points of an SVG line, on which `low` is at the bottom of the chart and `high` at its top. It
// grows from the left, and scrolls once it has reached the right.
pub fn History.line(self, low: F64, high: F64, value: fn(Entry) -> F64) -> Text {
  var points = List<Text>()
  for index, entry in @entries {
    y = (high - value(entry)) / (high - low) * chart_height
    points.push("{index * chart_width / (most_entries - 1)},{y.to_fixed(1)}")
  }

  points.join(" ")
}

// The outline of the area between two lines.
pub fn between(upper: Str, lower: Str) -> Text {
  "{upper} {lower.split(' ').list().reversed().join(" ")}"
}
