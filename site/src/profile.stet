// The frame that both charts share: a scale of people, and the line's stops along the bottom.
// Positions across are percentages and positions down are pixels, so the text keeps its size at any
// width.
import icons { Icon }
import ../../share/line { Color }
import ./line_views { paint }
import ./words

const plot_top = 50.0
const plot_bottom = 230.0
pub const track_y = 260.0

// The loads that a chart has room for. It always includes zero, and has a rule at each `step`.
pub data Scale { low: Int, high: Int, step: Int }

pub fn Scale.covering(loads: [Int]) -> Scale {
  (low, high) = (min(loads.min() else 0, 0), max(loads.max() else 0, 4))
  step = round_step(high - low)
  Scale { low, high: high.ceil_div(step) * step, step }
}

// Returns the least of 1, 2, 5, 10, 20 and so on that cuts `span` into at most six parts.
fn round_step(span: Int) -> Int {
  var power = 1
  loop {
    for factor in [1, 2, 5] {
      if span <= 6 * factor * power { return factor * power }
    }

    power *= 10
  }
}

pub fn Scale.y(self, load: F64) -> F64 {
  plot_top + (plot_bottom - plot_top) * (F64(@high) - load) / F64(@high - @low)
}

pub fn Scale.rules(self) -> List<Int> {
  lowest = @low.ceil_div(@step)
  List.filled_by(@high / @step - lowest + 1, i => (lowest + i) * @step)
}

// Each stop has a column, which starts at that stop. A whole `position` is the stop itself.
pub fn across(position: F64, stop_count: Int) -> F64 { 100.0 * position / F64(stop_count) }

// A figure is at most this many pixels wide for each of its characters.
const character_width = 8

// `figure_size` is how many characters a column has to have room for.
pub view Profile(
  stops: [Text],
  color: Color,
  scale: Scale,
  label: Str,
  figure_size: Int,
  children: view(),
) {
  live longest_name = stops.map(stop => shortened(stop).char_count()).max() else 0
  live least_width = stops.size * max(20, figure_size * character_width + 1)
  live longest_tick = scale.rules().map(load => words.signed(load).char_count()).max() else 0
  live scale_width = (max(@longest_tick, 3) + 1) * character_width

  <div class="frame" style.--least-width="{@least_width}px" style.--scale-width="{@scale_width}px">
    <p class="scrolls" aria-hidden="true">
      <span>"Scroll sideways for all {stops.size} stops"<Icon name={icons.move_horizontal}/></span>
    </p>
    <div class="profile" tabindex="0" role="group" aria-label="Chart">
      <svg role="img" aria-label={label} height={292 + @longest_name * 5}>
        for load in scale.rules() {
          y = scale.y(F64(load))
          <line class="rule" class.zero={load == 0} x1="0" x2="100%" y1={y} y2={y}/>
          <text class="tick" x="-8" y={y + 4.0}>{words.signed(load)}</text>
        }
        children()
        <Track stops={stops} color={color}/>
      </svg>
    </div>
  </div>
}

view Track(stops: [Text], color: Color) {
  live end = across(F64(stops.size - 1), stops.size)

  <g style.color={paint(color)}>
    <line class="track" x1="0" x2="{@end}%" y1={track_y} y2={track_y}/>
    for i, stop in stops key i {
      <svg x="{across(F64(i), stops.size)}%" y={track_y}>
        <circle r="5"/>
        <text class="stop" transform="translate(-2 18) rotate(55)">{shortened(stop)}</text>
      </svg>
    }
  </g>
}

fn shortened(name: Str) -> Text {
  if name.char_count() <= 20 { return name }
  var start = ""
  for letter in name.chars {
    if start.char_count() < 19 { start.push_char(letter) }
  }

  "{start}…"
}

// A bar in the column of `stop`, between two loads.
pub view Bar(stop: Int, stop_count: Int, scale: Scale, from: F64, to: F64, ...rect) {
  <rect
    x="{across(F64(stop) + 0.04, stop_count)}%"
    width="{across(0.92, stop_count)}%"
    y={scale.y(max(from, to))}
    height={(scale.y(from) - scale.y(to)).abs()}
    ...
  />
}

// A number in the middle of the column of `stop`.
pub view BarLabel(stop: Int, stop_count: Int, children: view(), ...text) {
  <text x="{across(F64(stop) + 0.5, stop_count)}%" text-anchor="middle" ...>children()</text>
}
