// A trip's figures, stop by stop. What the repair adds is shown beside them, and never in their
// place.
import fields
import extra/data_table { Query, column }
import ../../share/line { max_stops }
import ../../share/loads { Sums }
import ../../share/repair { Repair }
import ./words

data StopRow {
  position: Int,
  stop: Text,
  ons: Int,
  offs: Int,
  added_ons: Int,
  added_offs: Int,
  load: Int,
  is_fault: Bool,
  repaired: Int,
}

StopRow is fields.Fields

fn stop_rows(stops: [Text], counts: Sums, repair: Repair) -> List<StopRow> {
  (counted, repaired) = (loads.loads(counts), repair.stops(counts))
  List.filled_by(counts.size, i => StopRow {
    position: i,
    stop: stops[i],
    ons: repaired[i].counted.ons,
    offs: repaired[i].counted.offs,
    added_ons: repaired[i].added_ons,
    added_offs: repaired[i].added_offs,
    load: counted[i],
    is_fault: loads.is_fault(counted, i),
    repaired: repaired[i].load,
  })
}

pub view StopTable(stops: [Text], counts: Sums, repair: Repair, has_loads: Bool = true) {
  live columns = [
    column("stop", "Stop", sortable: false),
    column("ons", "On", sortable: false),
    column("offs", "Off", sortable: false),
    column("load", "Load", sortable: false),
    column("repaired", "Repaired", sortable: false),
  ]
  live shown = @columns.filter(it => match it.field {
    "load" => has_loads
    "repaired" => repair.is_needed()
    else => true
  })

  live table = data_table.table(
    stop_rows(stops, counts, repair),
    row => "{row.position}",
    @shown,
    Query { page_size: max_stops },
  )

  <data_table.Table table={@table} label="Figures for each stop" cards={false} class="snug">
    view cell(row, field) {
      match field {
        "ons" => <Figure counted={row.ons} added={row.added_ons}/>
        "offs" => <Figure counted={row.offs} added={row.added_offs}/>
        "load" => <span class.fault={row.is_fault}>{words.signed(row.load)}</span>
        "repaired" => <span class.repaired={row.repaired != row.load}>"{row.repaired}"</span>
        else => "{row.stop}"
      }
    }
  </data_table.Table>
}

view Figure(counted: Int, added: Int) {
  if added > 0 {
    <ins class="badge warning" title="Added by the repair">"+{added}"</ins> " "
  }
  "{counted}"
}
