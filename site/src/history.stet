// Everything that has happened to a sheet, newest first.
import widgets/relative_time { RelativeTime }
import ../../share/review { Verdict }
import ../../share/trip { Figures }
import ../../src/sheet_page { SheetPage, ShownAcceptance, ShownDecision }
import ./words

// Lists what the counter changed between two versions.
fn changes(stops: [Text], was: Figures, now: Figures) -> List<Text> {
  var found = List<Text>()
  if was.date != now.date {
    found.push("Date: {words.day(was.date)} → {words.day(now.date)}")
  }

  if was.departure != now.departure {
    found.push("Time: {words.clock(was.departure)} → {words.clock(now.departure)}")
  }

  if was.part != now.part {
    found.push("{words.part(was.part)} → {words.part(now.part)}")
  }

  for i, stop in stops {
    (before, after) = (was.counts[i], now.counts[i])
    if before.ons != after.ons { found.push("On at {stop}: {before.ons} → {after.ons}") }
    if before.offs != after.offs { found.push("Off at {stop}: {before.offs} → {after.offs}") }
  }

  if found.is_empty() { ["The figures are the same."] } else { found }
}

table deed(verdict: Verdict) -> Str {
  :accepted(_)         => "accepted it"
  :accepted_in_crew(_) => "accepted it"
  :returned(_)         => "returned it"
  :withdrawn           => "withdrew it"
  :reopened            => "reopened the trip"
}

pub view History(page: SheetPage, stops: [Text], shown_number: Int) {
  <ol class="history">
    for version in page.versions.reversed() {
      for i, decision in version.decisions.reversed() key i {
        <DecisionEntry decision={decision} acceptances={page.acceptances} stops={stops}/>
      }
      <li>
        <p>
          "{page.counter} handed in "
          <a
            href="/sheets/{page.standing.id}?version={version.number}"
            aria-current={if version.number == shown_number { "true" }}
          >
            if version.number == 1 { "the original" } else { "version {version.number}" }
          </a>
        </p>
        <RelativeTime at={version.handed_in_at} is_past={true} class="muted"/>
        if version.number > 1 {
          for i, change in changes(
            stops,
            page.versions[version.number - 2].figures,
            version.figures,
          )
              key i {
            <small>{change}</small>
          }
        }
        if not version.figures.note.is_blank() {
          <blockquote class="remark">{version.figures.note}</blockquote>
        }
      </li>
    }
  </ol>
}

view DecisionEntry(decision: ShownDecision, acceptances: [ShownAcceptance], stops: [Text]) {
  <li>
    <p>"{decision.by_name} {deed(decision.verdict)}"</p>
    <RelativeTime at={decision.at} is_past={true} class="muted"/>
    if decision.verdict is :returned(reason) { <blockquote class="remark">{reason}</blockquote> }
    if decision.verdict is :reopened { <small>"This part went back to waiting, as it was."</small> }
    for acceptance in acceptances
        if decision.verdict == :accepted_in_crew(acceptance.id)
        key acceptance.id {
      <Acceptance acceptance={acceptance} stops={stops}/>
    }
  </li>
}

view Acceptance(acceptance: ShownAcceptance, stops: [Text]) {
  for i, part in acceptance.parts key i {
    <small>
      "Part {i + 1}: {part.counter}, "
      <a href="/sheets/{part.id}?version={part.version}">"version {part.version}"</a>
    </small>
  }
  <small>
    if acceptance.repair.is_needed() {
      "Repair: {acceptance.repair.additions(stops).join(", and ")}"
    } else {
      "The sums needed no repair."
    }
  </small>
}
