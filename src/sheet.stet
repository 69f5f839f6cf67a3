// A counter's sheet for one trip, with everything that has happened to it.
import ../share/trip { Figures, Route }

pub data Version { figures: Figures, handed_in_at: Moment }

// Versions are numbered from 1, oldest first.
pub data Sheet { route: Route, versions: List<Version> } where not versions.is_empty()

pub fn Sheet.figures(self) -> read Figures { @versions[@versions.size - 1].figures }
