// The list of sheets: all of them for a planner, and their own for a counter.
import fields
import text_search
import time
import extra/data_table { Query, ServerPage }
import server/backend { User }
import ../share/line { Color }
import ../share/loads
import ../share/repair { Repair }
import ../share/review { Standing, Status }
import ../share/trip { Part, Route }
import ./access { VisibleSheet }
import ./account
import ./routine
import ./sheet { CrewKey, Sheet, TripKey }
import ./state { State }
import ./trips

// All the sheets, or those with one status.
pub type Pile = everything | waiting | returned | accepted | withdrawn

table Pile.holds(self, status: Status) -> Bool {
  :everything | _          => true
  :waiting    | :waiting   => true
  :returned   | :returned  => true
  :accepted   | :accepted  => true
  :withdrawn  | :withdrawn => true
  _           | _          => false
}

// A part has no loads or repair of its own. A planner gets its trip's, or `is_incomplete` if that's
// waiting with a part missing or doubled. Only a planner's rows say `is_routine` or `has_note`.
pub data SheetRow {
  id: Text,
  line: Text,
  color: Color,
  destination: Text,
  date: time.Date,
  departure: time.TimeOfDay,
  counter: Text,
  part: Part,
  status: Status,
  loads: List<Int>,
  repair: Repair?,
  is_incomplete: Bool,
  is_routine: Bool,
  has_note: Bool,
}

pub SheetRow is fields.Fields

// A routine trip that the planner may accept from the list. `sheets` has its single sheet or all of
// its parts. `additions` is its repair in words.
pub data OfferedTrip {
  sheets: List<Standing>,
  line: Text,
  color: Color,
  destination: Text,
  date: time.Date,
  departure: time.TimeOfDay,
  counters: List<Text>,
  additions: List<Text>,
}

// `pile_sizes` is in the order of `Pile.all`. Only the waiting pile has `offered` trips.
pub data SheetList {
  pile: Pile,
  page: ServerPage<SheetRow>,
  pile_sizes: List<Int>,
  returned_to_me: Int,
  offered: List<OfferedTrip>,
}

// What the list is sorted by. One is held for every matching sheet, and they all have to fit in a
// request's memory, so it has nothing that grows with a sheet's stops, and shares its names.
data Entry {
  id: Text,
  date: time.Date,
  departure: time.TimeOfDay,
  repair_size: Int,  // This is only worked out if the list is sorted by it.
  names: Frozen<SortNames>,
}

data SortNames { tram: Text, counter: Text }

// Unless they ask for another pile, a planner gets the sheets that are waiting.
export query list(user: User, db: State, asked: Pile?, query: Query) -> SheetList {
  pile = asked else if access.is_planner(user) { :waiting } else { :everything }
  (words, order) = (query.search_words(), query.order("-date"))
  var entries = List<Entry>(), statuses = List<Status>(), returned_to_me = 0

  // The search is only tried once for each route and counter.
  var searched = Map<(Route, Text), Frozen<SortNames>?>()
  var crew_repairs = Map<CrewKey, Int>()
  access.each_sheet(db, user, visible => {
    status = visible.sheet.status()
    statuses.push(status)
    if status is :returned and access.is_own(user, visible.counter_id) { returned_to_me += 1 }
    if not pile.holds(status) { return }

    key = (visible.sheet.route, visible.counter_id)
    if not searched.has(key) { searched[key] = names_if_found(db, visible, words) }
    names = searched[key] else return
    size = if order.field == "repair" {
      repair_size(db, user, visible.sheet, edit crew_repairs)
    } else {
      0
    }

    entries.push(entry_for(visible, size, names))
  })

  sort(edit entries, order)
  found = query.page_of(entries)
  rows = found.rows.map(entry => row_for(db, user, entry.id))
  offered = if pile is :waiting { offered_trips(db, user, rows) } else { [] }
  page = ServerPage { rows, total: found.total, query: found.query }
  pile_sizes = Pile.all.map(other => Int(statuses.count(status => other.holds(status))))
  SheetList { pile, page, pile_sizes, returned_to_me, offered }
}

// Returns none unless the sheet's line, destination and counter have all of the words.
fn names_if_found(db: State, visible: VisibleSheet, words: [Text]) -> Frozen<SortNames>? {
  line = access.line_of(db, visible.sheet)
  tram = "{line.title()} {trip.destination(line, visible.sheet.route.direction)}"
  counter = account.name_of(db, visible.counter_id)
  if not words.all(word => text_search.contains("{tram} {counter}", word)) { return none }
  Frozen.of(SortNames { tram: text_search.fold(tram), counter: text_search.fold(counter) })
}

fn entry_for(visible: VisibleSheet, repair_size: Int, names: Frozen<SortNames>) -> Entry {
  figures = visible.sheet.figures()
  Entry { id: visible.id, date: figures.date, departure: figures.departure, repair_size, names }
}

// `known` has the crews that have been added up, so that it isn't done again for each part.
fn repair_size(db: State, user: User, sheet: Sheet, edit known: Map<CrewKey, Int>) -> Int {
  key = sheet.crew_key()
  if known.get(key) is some(size) { return size }
  size = trips.of(db, user, sheet).map(it => it.repair.missed_ons + it.repair.missed_offs) else 0
  if not sheet.figures().part.is_alone() { known[key] = size }
  size
}

fn row_for(db: State, user: User, id: Str) -> SheetRow {
  VisibleSheet { counter_id, sheet, .. } = access.sheet(db, user, id)
  (line, figures) = (access.line_of(db, sheet), sheet.figures())
  whole = trips.of(db, user, sheet)
  SheetRow {
    id,
    line: line.title(),
    color: line.color,
    destination: trip.destination(line, sheet.route.direction),
    date: figures.date,
    departure: figures.departure,
    counter: account.name_of(db, counter_id),
    part: figures.part,
    status: sheet.status(),
    loads: whole.map(it => loads.loads(it.counts)) else [],
    repair: whole?.repair,
    is_incomplete: access.is_planner(user) and sheet.status() is :waiting and whole is none,
    is_routine: routine.find(db, user, id) is not none,
    has_note: access.is_planner(user) and not figures.note.is_blank(),
  }
}

// A crew is offered once, however many of its rows the page has.
fn offered_trips(db: State, user: User, rows: [SheetRow]) -> List<OfferedTrip> {
  var offered = Map<TripKey, OfferedTrip>()
  for row in rows {
    if not row.is_routine { continue }
    found = access.listed_sheet(db, user, row.id)
    key = found.sheet.trip_key()
    if offered.has(key) or access.accepted_for(db, user, key) is not none { continue }
    if not access.allowed(db, user, found).has(:accept) { continue }
    offered[key] = offer_for(db, user, row, found.sheet)
  }

  offered.values()
}

fn offer_for(db: State, user: User, row: SheetRow, sheet: Sheet) -> OfferedTrip {
  whole = routine.find(db, user, row.id) else panic("only a routine trip is offered")
  stops = trip.stops_along(access.line_of(db, sheet), sheet.route.direction)
  var sheets = List<Standing>(), counters = Set<Text>()
  for id in whole.ids {
    part = access.listed_sheet(db, user, id)
    sheets.push(part.sheet.standing(id))
    counters.add(account.name_of(db, part.counter_id))
  }

  OfferedTrip {
    sheets,
    line: row.line,
    color: row.color,
    destination: row.destination,
    date: row.date,
    departure: row.departure,
    counters: counters.keys(),
    additions: whole.repair.additions(stops),
  }
}

// Sheets that tie stay in the order of their trips.
fn sort(edit entries: List<Entry>, order: data_table.Sort) {
  entries.sort_by(entry => (entry.date, entry.departure))
  match order.field {
    "line" => entries.sort_by(entry => entry.names.tram[..])
    "counter" => entries.sort_by(entry => entry.names.counter[..])
    "repair" => entries.sort_by(entry => entry.repair_size)
    else => {}
  }

  if order.is_descending { entries.reverse() }
}
