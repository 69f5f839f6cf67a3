// How a sheet's status is shown, on any screen.
import ../../share/review { Status }

pub table label(status: Status) -> Str {
  :waiting   => "Waiting"
  :returned  => "Returned"
  :accepted  => "Accepted"
  :withdrawn => "Withdrawn"
}

table tone(status: Status) -> Literal {
  :waiting   => "primary"
  :returned  => "danger"
  :accepted  => "success"
  :withdrawn => "muted"
}

pub view StatusBadge(status: Status) { <span class="badge {tone(status)}">{label(status)}</span> }
