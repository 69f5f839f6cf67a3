// The first screen. It's a planner's in-tray, and a counter's record of their own work.
import icons { Icon }
import extra/data_table { Query, column }
import widgets/tabs
import ../../share/repair { Repair }
import ../../src/account
import ../../src/lines
import ../../src/sheet_list { Pile, SheetRow }
import ./layout { Shell }
import ./line_views { LineBadge }
import ./routine_trips { AcceptRoutine }
import ./sparkline { Sparkline }
import ./status_badge { StatusBadge }
import ./words

table pile_name(pile: Pile) -> Str {
  :waiting    => "Waiting"
  :returned   => "Returned"
  :accepted   => "Accepted"
  :withdrawn  => "Withdrawn"
  :everything => "All"
}

table when_empty(pile: Pile) -> Str {
  :waiting    => "No sheets are waiting for a review."
  :returned   => "No sheets have been returned."
  :accepted   => "No sheets have been accepted yet."
  :withdrawn  => "No sheets have been withdrawn."
  :everything => "There are no sheets yet. Count a trip, and it will be listed here."
}

view SheetsScreen(
  edit pile: Pile? = none,
  edit search: Text = "",
  edit sort: Text = "",
  edit page: Int = 1,
  edit page_size: Int = 25,
) at "/" in Shell {
  live is_planner = await Server.account.is_planner()
  live all_lines = await Server.lines.list()
  live found = await Server.sheet_list.list(@pile, Query {
    search: @search,
    sort: @sort,
    page: @page,
    page_size: @page_size,
  })

  live query = Query { search: @search, sort: @sort, page: @page, page_size: @page_size }
  live columns = [
    column("line", "Tram"),
    column("date", "Trip"),
    column("counter", "Counter", hidden: not @is_planner),
    column("loads", "Load", sortable: false, has_data: false),
    column("repair", "Repair"),
    column("status", "Status", sortable: false, cell_class: "card-top"),
  ]
  live table = data_table.table(
    @found.page.rows,
    row => row.id,
    @columns,
    @query,
    default_sort: "-date",
    server_total: @found.page.total,
    is_loading: @found.page.query != @query,
    on.query: (@search, _, @sort, @page, @page_size) = value.parts(),
  )
  live heading = if @is_planner { "Sheets" } else { "Your sheets" }

  <title>{@heading}</title>
  <header>
    <h1>{@heading}</h1>
    <a class="button" class.primary={not @is_planner} href="/count">
      <Icon name={icons.plus}/>"Count a trip"
    </a>
  </header>
  if @is_planner and @all_lines.is_empty() {
    <p class="alert primary">
      <span>"Counters need a line to ride. "<a href="/lines/new">"Add your first line"</a></span>
    </p>
  }
  if @found.returned_to_me > 0 and @found.pile != :returned {
    <p class="alert danger">
      <span>
        "You have {@found.returned_to_me.with_noun("returned sheet", "returned sheets")} to look at. "
        <a href="/?pile=returned">"Show returned sheets"</a>
      </span>
    </p>
  }
  <div class="row toolbar">
    <tabs.Tabs
      id="piles"
      aria-label="Status"
      items={Pile.all}
      selected={@found.pile}
      on.select={(@pile, @page) = (value, 1)}
    >
      view label(tab) {
        "{pile_name(tab)} "<span class="muted">"{@found.pile_sizes[Int(tab)]}"</span>
      }
    </tabs.Tabs>
    <data_table.Search
      table={@table}
      label={if @is_planner { "Find a line or counter" } else { "Find a line" }}
    />
  </div>
  <tabs.Panel id="piles">
    <AcceptRoutine offered={@found.offered} rows={@found.page.rows}/>
    <data_table.Table table={@table} label="Sheets" empty={when_empty(@found.pile)}>
      view cell(row, field) { <Cell row={row} field={field}/> }
    </data_table.Table>
    if @found.page.total > 10 { <data_table.Footer table={@table}/> }
  </tabs.Panel>
}

view Cell(row: SheetRow, field: Str) {
  match field {
    "line" => <a class="row-link" href="/sheets/{row.id}">
      <LineBadge name={row.line} color={row.color}/>" to {row.destination}"
      if not row.part.is_alone() { " " <span class="badge">{words.part(row.part)}</span> }
    </a>
    "date" => "{words.day(row.date)}, {words.clock(row.departure)}"
    "counter" => "{row.counter}"
    "loads" => if not row.loads.is_empty() { <Sparkline counted={row.loads}/> }
    "repair" => if row.repair is some(repair) {
      <RepairSize repair={repair}/>
    } else if row.is_incomplete {
      <span class="muted">"Incomplete"</span>
    }
    else => {
      <StatusBadge status={row.status}/>
      if row.is_routine { " " <span class="badge success routine">"Routine"</span> }
      if row.has_note { " " <span class="badge warning note">"Note"</span> }
    }
  }
}

view RepairSize(repair: Repair) {
  if not repair.is_needed() { <span class="muted">"None needed"</span> }
  if repair.missed_ons > 0 {
    <span class="badge warning">"+{repair.missed_ons} on"</span> " "
  }
  if repair.missed_offs > 0 {
    <span class="badge warning">"+{repair.missed_offs} off"</span>
  }
}
