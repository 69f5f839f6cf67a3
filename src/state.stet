// What the server saves, and the rules that every change has to follow.
import server/members
import server/private_rows { Private }
import server/saved_state
import server/store
import ../share/line { Line, Stops }
import ./crew_rules
import ./line_rules
import ./roles { Role }
import ./sheet { CrewAcceptance, CrewKey, Sheet, TripKey }
import ./sheet_rules
import ./sound_sheets

// A form shows the message that follows each `where`.
pub type UserName = Text
  where not it.is_blank() and it.char_count() <= 100, "Enter a name of up to 100 characters."

pub data SheetIndexes {
  counter: store.Index<Text>,
  waiting_since: store.Index<Moment>,
  waiting_trip: store.Index<TripKey>,
  crew: store.Index<CrewKey>,
  accepted_trip: store.Index<TripKey>,
  counted_trip: store.Index<TripKey>,
}

pub SheetIndexes is store.Indexes<Text, Private<Sheet>> {
  fn add_keys(edit self, _id: Text, stored: Private<Sheet>) {
    @counter.add(stored.owner)
    saved = stored.read_for_index(@accepted_trip)
    part = saved.figures().part
    if saved.status() is :waiting {
      @waiting_since.add(saved.latest().handed_in_at)
      @waiting_trip.add(saved.trip_key())
    }

    if saved.status() is :waiting | :accepted and not part.is_alone() {
      @crew.add(saved.crew_key())
    }

    if saved.status() is :accepted {
      @accepted_trip.add(saved.trip_key())

      // A trip is counted by its single sheet or its part 1. The store refuses a second row with
      // this key, so no trip is counted twice.
      if part.number == 1 { @counted_trip.add_unique(saved.trip_key()) }
    }
  }
}

pub type State {
  // By user id. Show these to others, and not email addresses.
  pub names: store.Table<Text, UserName> = store.Table(),
  pub lines: store.Table<Text, Line> = store.Table(),  // by id

  // The names that a line's stops had before each renaming, by the line's id and then one of its
  // own.
  pub earlier_stops: store.Table<(Text, Text), Stops> = store.Table(),

  // By id. A sheet says where someone was and how their work was judged, so it's private to them.
  pub sheets: store.Table<Text, Private<Sheet>, store.InMemory, SheetIndexes> = store.Table(),

  // By id. A counter could work out the other parts from one, so only planners can open these.
  pub crew_acceptances: store.Table<Text, Private<CrewAcceptance>> = store.Table(),
}

pub State is store.Tables

pub const database = saved_state.Database<State>.new()

// Users sign in with an email address that they've shown is theirs. Their session is in a cookie.
pub const store_options: saved_state.Options = saved_state.Options {
  members: members.Options {
    token_transport: :cookie,
    names: :confirmed_emails,
    top_role: Role.admin.rank(),  // so that an admin who leaves can be removed by another
  },
}

pub State is saved_state.Stored {
  keeps_members = true
  keeps_jobs = true
  staff_role = Role.planner.rank()  // The lowest rank for an export that takes `Staff`.

  // This runs after every change, and nothing is saved if a rule is broken. Each `proved require`
  // says that no mutation can break its rule, including any that's added later.
  fn rules(before: State, after: State, edit tx: saved_state.Tx) {
    State { names, lines, earlier_stops: _, sheets: _, crew_acceptances: _ } = after
    is_planner = tx.role >= Role.planner.rank()

    only_own_name = names.all_changes(before.names, (member_id, _, _) => member_id == tx.user_id)
    tx.guard_rule("only a planner can set someone else's name", only_own_name or is_planner)

    by_planner = lines.all_changes(before.lines, (_, _, now) => is_planner and now is not none)
    kept_lines = tx.keeps_rule("only a planner changes a line, and none is removed", by_planner)
    proved require kept_lines

    tx.guard_rule(
      "no line takes the title that another is shown under",
      line_rules.have_own_titles(before, after),
    )

    same_stops = lines.all_changes(
      before.lines,
      (_, old_line, new_line) => match (old_line, new_line) {
        (some(was), some(now)) => line.keep_their_positions(was.stops, now.stops)
        else => true
      },
    )
    kept_order =
      tx.keeps_rule("an edit keeps a line's number of stops, and moves no name", same_stops)
    proved require kept_order

    tx.guard_rule("a stop's earlier names are kept", line_rules.keep_earlier_names(before, after))
    tx.guard_rule(
      "no name moves from a position that it has ever had",
      line_rules.move_no_earlier_name(before, after),
    )

    kept_history = tx.keeps_rule(
      "the counter's figures are always kept",
      sheet_rules.keep_history(before, after),
    )
    proved require kept_history

    kept_counter = tx.keeps_rule(
      "only its counter puts figures on a sheet",
      sheet_rules.get_figures_from(tx.user_id, before, after),
    )
    proved require kept_counter

    kept_size =
      tx.keeps_rule("no sheet grows past 100 versions", sheet_rules.stay_small(before, after))
    proved require kept_size

    kept_stops = tx.keeps_rule(
      "a sheet has figures for each stop of its line",
      sheet_rules.fit_their_lines(before, after),
    )
    proved require kept_stops

    kept_accepted = tx.keeps_rule(
      "an accepted sheet can't be changed until it's returned",
      sheet_rules.respect_acceptance(before, after),
    )
    proved require kept_accepted

    kept_latest = tx.keeps_rule(
      "a decision is about the counter's latest figures",
      sheet_rules.are_decided_on_latest(before, after),
    )
    proved require kept_latest

    kept_sequence = tx.keeps_rule(
      "only a waiting sheet is accepted, and only a reopened part returns to an earlier status",
      sheet_rules.are_decided_in_order(before, after),
    )
    proved require kept_sequence

    kept_reviewer = tx.keeps_rule(
      "another planner reviews a sheet, and its counter withdraws it",
      sheet_rules.may_be_decided_by(tx.user_id, is_planner, before, after),
    )
    proved require kept_reviewer

    kept_proposal = tx.keeps_rule(
      "the repair that's accepted is the one that was proposed",
      sheet_rules.are_repaired_as_proposed(before, after),
    )
    proved require kept_proposal

    tx.guard_rule(
      "an accepted crew is the sum of one sheet for each part, with the proposed repair",
      crew_rules.add_up_their_parts(before, after),
    )
    tx.guard_rule(
      "a crew's parts are accepted all together or not at all",
      crew_rules.stand_together(before, after),
    )

    // No mutation leaves the rows invalid, so the invariants are only there for other releases'
    // rows.
    if not tx.skips_proof {
      proved require if sound_sheets.is_valid(before) { sound_sheets.is_valid(after) }
    }
  }

  // This runs after `rules`. A release also runs it on all the rows that another one saved, and
  // doesn't start if they fail.
  fn invariants(before: State, after: State, edit checks: saved_state.Checks) {
    checks.guard_rule(
      "a sheet fits its line, and its accepted repairs make the trip possible",
      sound_sheets.changed_sheets_are_sound(before, after),
    )
    checks.guard_rule(
      "a line keeps the stops that its sheets have figures for",
      sound_sheets.lines_still_fit(before, after),
    )
    checks.guard_rule(
      "a crew's acceptance is never changed or removed",
      after.crew_acceptances.all_old_rows(before.crew_acceptances, _ => false),
    )
    checks.guard_rule(
      "an accepted crew's trip is possible, and fits its parts",
      sound_sheets.accepted_crews_are_sound(before, after),
    )

    // This repeats those tests at a start, in a way that the prover can follow. It can't if the
    // `if` is written as an `or` inside the guard.
    if before.sheets.size() == 0 {
      checks.guard_rule("all of the saved sheets are sound", sound_sheets.all_are_sound(after))
    }

    proved require if sound_sheets.is_valid(before) and checks.have_passed() {
      sound_sheets.is_valid(after)
    }
  }
}
