// A whole tram's trip with its repair, whether one person counted it or a crew did.
import ./loads { Sums }
import ./repair { Repair }
import ./review { Verdict }
import ./trip { Figures }

// `counts` has a single sheet's figures, or a crew's parts added up.
pub data RepairedTrip { counts: Sums, repair: Repair }

pub fn proposed(take counts: Sums) -> RepairedTrip {
  RepairedTrip { repair: repair.propose(counts), counts }
}

// A single sheet's trip has the repair that `verdict` accepted, or else the proposed one. A part
// needn't add up by itself, so it gets none.
pub fn of_single_sheet(figures: Figures, verdict: Verdict? = none) -> RepairedTrip? {
  match verdict {
    some(:accepted(repair)) => RepairedTrip { counts: loads.alone(figures.counts), repair }
    _ if figures.part.is_alone() => proposed(loads.alone(figures.counts))
    else => none
  }
}
