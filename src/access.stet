// Who may see and do what. Queries and mutations get their rows from these functions, and ask them
// about the user, unless they're only for planners and take `Staff`. `State.rules` tests the user
// again by itself, and so do Stet's accounts.
import calls
import server/backend { Staff, User }
import server/private_rows { Private }
import ../share/line { Line }
import ../share/review { Action, Status, max_versions }
import ./lists
import ./roles { Role }
import ./sheet { CrewAcceptance, Sheet, TripKey }
import ./sheet_rules { are_crewmates }
import ./state { State }

// Everyone who is signed in may see every line.
pub fn line(db: State, id: Str) -> Line {
  db.lines.get(id) else fail calls.not_found("There's no such line.")
}

pub fn line_of(db: State, saved: Sheet) -> Line {
  claim db.lines.row(saved.route.line_id) == result

  db.lines.get(saved.route.line_id) else panic("a sheet's line is never removed")
}

pub fn is_planner(user: User) -> Bool { user.role >= Role.planner.rank() }
pub fn is_admin(user: User) -> Bool { user.role >= Role.admin.rank() }
pub fn is_own(user: User, counter_id: Str) -> Bool { counter_id == user.id }

pub fn check_is_planner(user: User) {
  if not is_planner(user) { fail calls.forbidden("Only a planner can review a sheet.") }
}

// Only an admin gives out roles, though any planner may invite a counter.
pub fn check_may_set_roles(staff: Staff) { roles.check_at_least(staff.role, :admin) }

pub fn check_may_invite(staff: Staff, role: Role) {
  if role is not :counter { check_may_set_roles(staff) }
}

// Planners and admins can change the accounts of a lower rank, and admins can also demote or
// disable each other. Nobody can change their own, so an admin is always left.
pub fn may_change_account(staff: Staff, id: Str, rank: Int) -> Bool {
  rank < staff.role or (rank == staff.role and staff.role >= Role.admin.rank() and id != staff.id)
}

// No query or mutation has any other way to look inside a sheet, as main.stet claims.
pub fn open(user: User, stored: Private<Sheet>) -> read Sheet? {
  from stored

  // A sheet can be read by its counter and by planners, and by nobody else.
  claim (result is not none) == (stored.owner == user.id or user.role >= Role.planner.rank())

  if not is_own(user, stored.owner) and not is_planner(user) { return none }
  stored.read(private_rows.read_as(stored.owner))
}

// The sheet that's saved under an id, for claims to talk about. This is never built.
pub spec fn saved(db: State, id: Str) -> Sheet? {
  stored = try db.sheets.row(id)
  stored.read(private_rows.read_as(stored.owner))
}

// Nor has any another way to look inside a crew's acceptance.
pub fn open_acceptance(user: User, stored: Private<CrewAcceptance>) -> read CrewAcceptance? {
  from stored

  claim (result is not none) == (user.role >= Role.planner.rank())

  if not is_planner(user) { return none }
  stored.read(private_rows.read_as(stored.owner))
}

pub spec fn saved_acceptance(db: State, id: Str) -> CrewAcceptance? {
  stored = try db.crew_acceptances.row(id)
  stored.read(private_rows.read_as(stored.owner))
}

// Returns none to a counter.
pub fn acceptance(db: State, user: User, id: Str) -> CrewAcceptance? {
  claim result == if user.role >= Role.planner.rank() { saved_acceptance(db, id) } else { none }

  stored = try db.crew_acceptances.get(id)
  try open_acceptance(user, stored)
}

pub spec fn is_crewmate(db: State, part: Sheet, id: Str) -> Bool {
  saved(db, id) is some(other) and are_crewmates(part, other)
}

pub spec fn has_part(db: State, user_id: Str, part: Sheet) -> Bool {
  any id: Text {
    is_crewmate(db, part, id) and db.sheets.row(id)?.owner == user_id
  }
}

// The ids of the parts in this part's trip, its own among them. A single sheet has none, and nor
// has a part that's returned or withdrawn. Only a planner may learn of the others.
pub fn crew_ids(db: State, user: User, part: Sheet) -> List<Text> {
  claim every id: Text {
    result.has(id) == (user.role >= Role.planner.rank() and is_crewmate(db, part, id))
  }

  claim lists.are_distinct(result)

  if not is_planner(user) { return [] }
  db.sheets.all_with_key(it => it.crew, part.crew_key()).keys()
}

// Whether this planner counted any of the parts in this part's trip.
pub fn is_in_crew(db: State, user: User, part: Sheet) -> Bool {
  claim result == (user.role >= Role.planner.rank() and has_part(db, user.id, part))

  crew_ids(db, user, part).any(id => db.sheets.get(id)?.owner == user.id)
}

pub data VisibleSheet { id: Text, counter_id: Text, sheet: Sheet }

// Every sheet's id, in order, for claims to talk about.
pub spec fn saved_ids(db: State) -> [Text] { db.sheets.entries().map(entry => entry.0) }

// The ids of the sheets that the user may see.
pub fn sheet_ids(db: State, user: User) -> List<Text> {
  claim if user.role >= Role.planner.rank() { result == saved_ids(db) }

  if is_planner(user) {
    db.sheets.all().keys()
  } else {
    db.sheets.all_with_key(it => it.counter, user.id).keys()
  }
}

// Visits each sheet that the user may see. It copies one at a time, since histories can be long.
pub fn each_sheet(db: State, user: User, visit: fn(VisibleSheet)) {
  for id in sheet_ids(db, user) {
    if find_sheet(db, user, id) is some(visible) { visit(visible) }
  }
}

// Returns the id of an accepted sheet for this trip, if there is one that the user may see.
pub fn accepted_for(db: State, user: User, trip: TripKey) -> Text? {
  ids = db.sheets.all_with_key(it => it.accepted_trip, trip).keys()
  try ids.first_where(id => find_sheet(db, user, id) is not none)
}

pub fn find_sheet(db: State, user: User, id: Str) -> VisibleSheet? {
  stored = try db.sheets.get(id)
  VisibleSheet { id, counter_id: stored.owner, sheet: try open(user, stored) }
}

// Someone who may not see the sheet can't tell that it exists.
pub fn sheet(db: State, user: User, id: Str) -> VisibleSheet {
  find_sheet(db, user, id) else fail calls.not_found("There's no such sheet.")
}

// The same, for an id that this user has just been given from the saved rows.
pub fn listed_sheet(db: State, user: User, id: Str) -> VisibleSheet {
  claim saved(db, id) is some(sheet) and identical(result.sheet, sheet)
  claim result.id == id and db.sheets.row(id)?.owner == result.counter_id

  find_sheet(db, user, id) else panic("a sheet is never removed")
}

// The same, for someone who means to do `action`. If they may not, the page shows them why.
pub fn sheet_to(action: Action, db: State, user: User, id: Str) -> VisibleSheet {
  found = sheet(db, user, id)
  if refusal_for(action, db, user, found) is some(reason) { fail calls.forbidden(reason) }
  found
}

// The page offers just these, so it can't disagree with the server.
pub fn allowed(db: State, user: User, found: VisibleSheet) -> List<Action> {
  Action.all.filter(action => refusal_for(action, db, user, found) is none)
}

fn refusal_for(action: Action, db: State, user: User, found: VisibleSheet) -> Text? {
  is_theirs = is_own(user, found.counter_id)
  if refusal(action, found.sheet.status(), is_own: is_theirs, is_planner: is_planner(user))
      is some(reason) {
    return reason
  }

  if action is :accept | :send_back and is_in_crew(db, user, found.sheet) {
    return "You counted part of this trip, so another planner has to review it."
  }

  if action is :correct and found.sheet.versions.size >= max_versions {
    return "This sheet has had {max_versions} versions. Withdraw it, and hand in a new one."
  }

  none
}

// The first row that matches wins.
table refusal(action: Action, status: Status, is_own: Bool, is_planner: Bool) -> Str? {
  :correct or :withdraw | _          | false | _     => "Only the person who counted a sheet can change it."
  :correct or :withdraw | :accepted  | _     | _     => "This sheet has been accepted. To change it, ask a planner to return it."
  :withdraw             | :withdrawn | _     | _     => "You've already withdrawn this sheet."
  :correct or :withdraw | _          | _     | _     => none
  _                     | _          | _     | false => "Only a planner can review a sheet."
  _                     | _          | true  | _     => "You counted this trip, so another planner has to review it."
  _                     | :withdrawn | _     | _     => "The counter has withdrawn this sheet."
  _                     | :returned  | _     | _     => "This sheet has been returned to its counter."
  :accept               | :accepted  | _     | _     => "This sheet has already been accepted."
  _                     | _          | _     | _     => none
}

// No status leaves a sheet stuck. Another planner can accept any that's waiting, and its counter
// can correct any that hasn't been accepted, while it has room for another version.
claim refusal(:accept, :waiting, is_own: false, is_planner: true) is none

claim every status: Status {
  status is :accepted or refusal(:correct, status, is_own: true, is_planner: false) is none
}
