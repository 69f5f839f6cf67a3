// What the server saves, and the rules that every change has to follow.
import server/members
import server/private_rows { Private }
import server/saved_state
import server/store
import ../share/line { Line }
import ./roles { Role }
import ./sheet { Sheet, TripKey }
import ./sheet_rules

// A form shows the message that follows each `where`.
pub type UserName = Text
  where not it.is_blank() and it.char_count() <= 100, "Enter a name of up to 100 characters."

pub data SheetIndexes {
  counter: store.Index<Text>,
  waiting_since: store.Index<Moment>,
  accepted_trip: store.Index<TripKey>,
}

pub SheetIndexes is store.Indexes<Text, Private<Sheet>> {
  fn add_keys(edit self, _id: Text, stored: Private<Sheet>) {
    @counter.add(stored.owner)
    saved = stored.read_for_index(@accepted_trip)
    if saved.status() is :waiting { @waiting_since.add(saved.latest().handed_in_at) }

    // The store refuses a second row with this key, so no trip is counted twice.
    if saved.status() is :accepted { @accepted_trip.add_unique(saved.trip_key()) }
  }
}

pub type State {
  // By user id. Show these to others, and not email addresses.
  pub names: store.Table<Text, UserName> = store.Table(),
  pub lines: store.Table<Text, Line> = store.Table(),  // by id

  // By id. A sheet says where someone was and how their work was judged, so it's private to them.
  pub sheets: store.Table<Text, Private<Sheet>, store.InMemory, SheetIndexes> = store.Table(),
}

pub State is store.Tables

pub const database = saved_state.Database<State>.new()

// Users sign in with an email address that they've shown is theirs. Their session is in a cookie.
pub const store_options: saved_state.Options = saved_state.Options {
  members: members.Options {
    token_transport: :cookie,
    names: :confirmed_emails,
    top_role: Role.admin.rank(),  // so that an admin who leaves can be removed by another
  },
}

pub State is saved_state.Stored {
  keeps_members = true
  keeps_jobs = true
  staff_role = Role.planner.rank()  // The lowest rank for an export that takes `Staff`.

  // This runs after every change, and nothing is saved if a rule is broken. Each `proved require`
  // says that no mutation can break its rule, including any that's added later.
  fn rules(before: State, after: State, edit tx: saved_state.Tx) {
    State { names, lines, sheets } = after
    is_planner = tx.role >= Role.planner.rank()

    only_own_name = names.all_changes(before.names, (member_id, _, _) => member_id == tx.user_id)
    tx.guard_rule("only a planner can set someone else's name", only_own_name or is_planner)

    by_planner = lines.all_changes(before.lines, (_, _, now) => is_planner and now is not none)
    kept_lines = tx.keeps_rule("only a planner changes a line, and none is removed", by_planner)
    proved require kept_lines

    same_stops = lines.all_changes(
      before.lines,
      (_, old_line, new_line) => match (old_line, new_line) {
        (some(was), some(now)) => line.are_same_stops(was.stops, now.stops)
        else => true
      },
    )
    kept_order = tx.keeps_rule("a line's stops aren't added, removed or moved", same_stops)
    proved require kept_order

    only_grows = sheets.all_changes(before.sheets, (_, old_row, new_row) => {
      was = old_row else return true
      new_row is some(now)
        and now.owner == was.owner
        and sheet_rules.keeps_history(inside(was), inside(now))
    })

    kept_history = tx.keeps_rule("the counter's figures are always kept", only_grows)
    proved require kept_history

    by_counter = sheets.all_new_values(
      before.sheets,
      row => (row.owner, inside(row).versions.size),
      ((counter_id, _)) => counter_id == tx.user_id,
    )
    kept_counter = tx.keeps_rule("only its counter puts figures on a sheet", by_counter)
    proved require kept_counter

    has_every_stop = sheets.all_new_values(
      before.sheets,
      row => (copy inside(row).route.line_id, inside(row).figures().counts.size),
      ((line_id, stop_count)) => lines.get(line_id) is some(ridden)
        and ridden.stops.size == stop_count,
    )
    kept_stops = tx.keeps_rule("a sheet has figures for each stop of its line", has_every_stop)
    proved require kept_stops

    stays_accepted = every_edit(before, after, (_, was, now) => {
      was is not some(earlier) or sheet_rules.respects_acceptance(earlier, now)
    })

    kept_accepted =
      tx.keeps_rule("an accepted sheet can't be changed until it's returned", stays_accepted)
    proved require kept_accepted

    on_latest = every_edit(before, after, (_, was, now) => sheet_rules.decides_on_latest(was, now))
    kept_latest = tx.keeps_rule("a decision is about the counter's latest figures", on_latest)
    proved require kept_latest

    by_reviewer = every_edit(before, after, (counter_id, was, now) => {
      decision = sheet_rules.new_decision(was, now) else return true
      sheet_rules.may_make(decision, tx.user_id, is_planner, counter_id)
    })

    kept_reviewer =
      tx.keeps_rule("another planner reviews a sheet, and its counter withdraws it", by_reviewer)
    proved require kept_reviewer

    as_proposed = every_edit(before, after, (_, was, now) => {
      decision = sheet_rules.new_decision(was, now) else return true
      sheet_rules.accepts_the_proposal(decision, now)
    })

    kept_proposal =
      tx.keeps_rule("the repair that's accepted is the one that was proposed", as_proposed)
    proved require kept_proposal
  }
}

// Tests each sheet that was added or edited, given its counter's id and how it was and is.
fn every_edit(before: State, after: State, is_right: fn(Str, Sheet?, Sheet) -> Bool) -> Bool {
  after.sheets.all_changes(before.sheets, (_, old_row, new_row) => {
    now = new_row else return true
    is_right(now.owner, old_row.map(row => copy inside(row)), inside(now))
  })
}

// The rules have to look inside everyone's sheets. Nothing else may call this.
fn inside(stored: Private<Sheet>) -> read Sheet {
  from stored

  stored.read(private_rows.read_as(stored.owner)) else never
}
