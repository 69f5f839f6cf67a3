// A crew's trip as a planner sees it: who counted each part, and their figures side by side.
import fields
import extra/data_table { Query, column }
import ../../share/line { max_stops }
import ../../src/sheet_page { ShownCrew, ShownPart }

// A part is returned from its own screen, so each of the others has a link.
pub view CrewList(crew: ShownCrew, open_id: Str) {
  <ul class="crew">
    for part in crew.parts key part.standing.id {
      <li>
        <a
          href="/sheets/{part.standing.id}"
          aria-current={if part.standing.id == open_id { "true" }}
        >
          {label(part)}
        </a>
        <small class="muted">" version {part.standing.version}"</small>
        if not part.figures.note.is_blank() {
          <blockquote class="remark">{part.figures.note}</blockquote>
        }
      </li>
    }
  </ul>
  if not crew.gaps.is_empty() { <p class="alert warning gaps">{crew.gaps.join(" ")}</p> }
}

fn label(part: ShownPart) -> Text { "Part {part.figures.part.number}: {part.counter}" }

data PartsRow { position: Int, stop: Text }

PartsRow is fields.Fields

pub view PartsTable(stops: [Text], parts: [ShownPart]) {
  // A part's column is named by its position in `parts`.
  live columns = [column("stop", "Stop", sortable: false)] + List.filled_by(
    parts.size,
    i => column("{i}", label(parts[i]), sortable: false, has_data: false),
  )
  live table = data_table.table(
    List.filled_by(stops.size, i => PartsRow { position: i, stop: stops[i] }),
    row => "{row.position}",
    @columns,
    Query { page_size: max_stops },
  )

  <div class="stack parts">
    <h2>"Each part's figures, on / off"</h2>
    <data_table.Table table={@table} label="Each part's figures" cards={false} class="snug">
      view cell(row, field) {
        if field.to_int() is some(i) {
          if parts.get(i)?.figures.counts.get(row.position) is some(count) {
            "{count.ons} / {count.offs}"
          }
        } else {
          "{row.stop}"
        }
      }
    </data_table.Table>
  </div>
}
