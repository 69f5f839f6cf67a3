// The list of sheets: all of them for a planner, and their own for a counter.
import fields
import text_search
import time
import extra/data_table { Query, ServerPage }
import server/backend { User }
import ../share/line { Color }
import ../share/loads
import ../share/repair { Repair }
import ../share/review { Status }
import ../share/trip
import ./access { VisibleSheet }
import ./account
import ./state { State }

// All the sheets, or those with one status.
pub type Pile = everything | waiting | returned | accepted | withdrawn

table Pile.holds(self, status: Status) -> Bool {
  :everything | _          => true
  :waiting    | :waiting   => true
  :returned   | :returned  => true
  :accepted   | :accepted  => true
  :withdrawn  | :withdrawn => true
  _           | _          => false
}

pub data SheetRow {
  id: Text,
  line: Text,
  color: Color,
  destination: Text,
  date: time.Date,
  departure: time.TimeOfDay,
  counter: Text,
  status: Status,
  loads: List<Int>,
  repair: Repair,
}

pub SheetRow is fields.Fields

// `pile_sizes` is in the order of `Pile.all`.
pub data SheetList {
  pile: Pile,
  page: ServerPage<SheetRow>,
  pile_sizes: List<Int>,
  returned_to_me: Int,
}

// Unless they ask for another pile, a planner gets the sheets that are waiting.
export query list(user: User, db: State, asked: Pile?, query: Query) -> SheetList {
  pile = asked else if access.is_planner(user) { :waiting } else { :everything }
  var rows = List<SheetRow>(), statuses = List<Status>(), returned_to_me = 0
  access.each_sheet(db, user, visible => {
    status = visible.sheet.status()
    statuses.push(status)
    if status is :returned and visible.counter_id == user.id { returned_to_me += 1 }
    if pile.holds(status) { rows.push(row_for(db, visible)) }
  })

  words = query.search_words()
  rows.retain(row => words.all(word => mentions(row, word)))
  sort(edit rows, query.order("-date"))
  pile_sizes = Pile.all.map(other => Int(statuses.count(status => other.holds(status))))
  SheetList { pile, page: query.page_of(rows), pile_sizes, returned_to_me }
}

fn row_for(db: State, visible: VisibleSheet) -> SheetRow {
  VisibleSheet { id, counter_id, sheet } = visible
  (line, figures) = (access.line_of(db, sheet), sheet.figures())
  SheetRow {
    id,
    line: line.title(),
    color: line.color,
    destination: trip.destination(line, sheet.route.direction),
    date: figures.date,
    departure: figures.departure,
    counter: account.name_of(db, counter_id),
    status: sheet.status(),
    loads: loads.loads(figures.counts),
    repair: repair.propose(figures.counts),
  }
}

fn mentions(row: SheetRow, word: Str) -> Bool {
  text_search.contains("{row.line} {row.destination} {row.counter}", word)
}

// Rows that tie stay in the order of their trips.
fn sort(edit rows: List<SheetRow>, order: data_table.Sort) {
  rows.sort_by(row => (row.date, row.departure))
  match order.field {
    "line" => rows.sort_by(row => text_search.fold("{row.line} {row.destination}"))
    "counter" => rows.sort_by(row => text_search.fold(row.counter))
    "repair" => rows.sort_by(row => row.repair.missed_ons + row.repair.missed_offs)
    else => {}
  }

  if order.is_descending { rows.reverse() }
}
