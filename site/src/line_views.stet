// How a line is shown, on any screen.
import ../../share/line { Color, Line }

// Each is dark enough for white text.
pub table paint(color: Color) -> Literal {
  :green  => "#15803d"
  :blue   => "#1d62d8"
  :red    => "#c4282f"
  :orange => "#c2530a"
  :purple => "#7e3fc9"
  :teal   => "#0e7c86"
  :pink   => "#c02b7e"
  :gray   => "#5b6472"
}

pub view LineBadge(name: Str, color: Color) {
  <span class="line-badge" style.background-color={paint(color)}>{name}</span>
}

// The stops in order, as on the map inside a tram.
pub view StopStrip(line: Line) {
  <ol class="strip" style.color={paint(line.color)}>
    for i, stop in line.stops key i { <li><span>{stop}</span></li> }
  </ol>
}
