// A trip's load as it was counted, small enough for a row of a list.
import ../../share/loads

pub view Sparkline(counted: [Int]) {
  live (low, high) = (min(counted.min() else 0, 0), max(counted.max() else 0, 1))

  <svg
    width="110"
    height="26"
    viewBox="0 {-@high} {counted.size} {@high - @low}"
    preserveAspectRatio="none"
    role="img"
    aria-label="From {counted.min() else 0} to {counted.max() else 0} aboard"
  >
    for stop, load in counted key stop {
      <rect
        x={stop}
        y={min(-load, 0)}
        width="0.85"
        height={load.abs()}
        fill={if loads.is_fault(counted, stop) { "var(--destructive)" } else { "var(--counted)" }}
      />
    }
  </svg>
}
