// The frame of a chart: its grid and its labels. What's drawn inside is placed in percent, so a
// chart fits any width while its text stays the same size.
import ./scale { Scale }

pub data Tick { key label: Text, percent: F64 }

pub fn ticks_of(scale: Scale, label: fn(Int) -> Text) -> List<Tick> {
  scale.ticks().map(value => Tick { label: label(value), percent: scale.at(value) })
}

pub view Plot(across: List<Tick>, up: List<Tick>, children: view(), ...div) {
  <div class="plot" ...>
    for tick in up {
      <span class="up" style.bottom="{tick.percent}%"><span>{tick.label}</span></span>
    }
    for tick in across {
      <span class="across" style.left="{tick.percent}%">{tick.label}</span>
    }
    children()
  </div>
}

// An SVG that fills a Plot, and that's 100 units each way.
pub view Drawing(label: Str, children: view()) {
  <svg viewBox="0 0 100 100" preserveAspectRatio="none" role="img" aria-label={label}>
    children()
  </svg>
}

// The `points` of a polyline or a polygon.
pub fn points(places: [(F64, F64)]) -> Text { places.map(((x, y)) => "{x},{y}").join(" ") }
