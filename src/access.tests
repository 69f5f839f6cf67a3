import calls { Seen }
import server/access_test { Customer }
import server/scenarios { TestClient, anonymous }
import server/two_worlds
import /share/review { Standing }
import /share/trip { Direction, Figures, Route }
import ./lines { LineDetails }
import ./account { joined, signed_in }
import ./main { play }
import ./people { invited }
import ./reviews
import ./sample_trips {
  back_doors, balanced, blue_line, changing, faulty, figures, front_doors, green_line, part,
}
import ./sheets
import ./team { Team }

// This fails if a user can see or change what's another's, or use what's only for staff. It finds
// each export by itself, so whatever is meant to be shared is listed here.
test "each route keeps users apart" with scenarios {
  set_time_limit(5m)
  access_test.run(play, set_up_users, [
    :shared("/_calls/account/join"),
    :shared("/_calls/reset/*"),
    :shared("/_calls/lines/list /_calls/lines/one"),
    :shared_input("/_calls/sheets/hand_in", "line_id"),
  ])
}

// The test above lets a `:shared` route send anything. This one plays a scene twice, changing only
// a secret, and fails if any route then sends an outsider something different.
test "only planners can tell what a counter's email address is" with scenarios {
  set_time_limit(5m)
  two_worlds.run(play, worlds => {
    (team, admin) = (Team(), signed_in("admin"))
    _ = worlds.secretly_either(
      owner: admin,
      outsiders: [team.bo, anonymous()],
      () => admin.post_call(Server.people.invite("Di", "di@example.com", :counter)),
      () => admin.post_call(Server.people.invite("Di", "eve@example.com", :counter)),
    )
    try_each_write(team.bo, team.route)
  })
}

test "a counter can't tell that someone else has handed in a sheet" with scenarios {
  set_time_limit(5m)
  two_worlds.run(play, worlds => {
    team = Team()
    _ = worlds.secretly(
      owner: team.ann,
      outsiders: [team.bo, anonymous()],
      () => team.ann.post_call(Server.sheets.hand_in(team.route, figures(balanced))),
    )
    try_each_write(team.bo, team.route)
  })
}

// Bo counts the same trip, so his own sheet's screen and the refusals of his calls could give it
// away.
test "a counter can't tell what was decided about someone else's sheet for the same trip"
    with scenarios {
  set_time_limit(5m)
  two_worlds.run(play, worlds => {
    team = Team()
    seen = team.seen(team.hand_in(figures(faulty)))
    _ = worlds.secretly_either(
      owner: team.pat,
      outsiders: [team.bo, anonymous()],
      () => team.pat.post_call(Server.reviews.accept(seen)),
      () => team.pat.post_call(Server.reviews.send_back(seen, "Check Market.")),
    )
    try_each_write(team.bo, team.route)
    _ = team.bo.post_call(
      Server.sheets.correct(seen.value.id, 0, changing(figures(faulty), figures(balanced)))
    )
    _ = team.bo.post_call(Server.sheets.withdraw(seen))
    _ = team.bo.post_call(Server.reviews.accept(seen))
    _ = team.bo.post_call(Server.reviews.send_back(seen, "Why?"))
  })
}

// Bo counts part 2. In one world Ann's part 1 completes his trip, and in the other it doesn't.
test "a counter can't tell whether their trip is complete" with scenarios {
  set_time_limit(5m)
  two_worlds.run(play, worlds => {
    team = Team().on(blue_line())
    _ = team.hand_in(part(2, 2, back_doors), by: team.bo)
    _ = worlds.secretly(
      owner: team.ann,
      outsiders: [team.bo, anonymous()],
      () => team.ann.post_call(Server.sheets.hand_in(team.route, part(1, 2, front_doors))),
    )
    try_each_write(team.bo, team.route)
  })
}

test "a counter can't tell what the other part's figures are, or the repair, even once it's accepted"
    with scenarios {
  set_time_limit(5m)
  two_worlds.run(play, worlds => {
    team = Team().on(blue_line())
    (anns, bos) = team.hand_in_both()
    was = part(1, 2, front_doors)
    changes = [9, 90].map(ons => changing(was, part(1, 2, [(ons, 0)] + front_doors[1..])))
    _ = worlds.secretly_either(
      owner: team.ann,
      outsiders: [team.bo, anonymous()],
      () => team.ann.post_call(Server.sheets.correct(anns, 0, changes[0])),
      () => team.ann.post_call(Server.sheets.correct(anns, 0, changes[1])),
    )
    team.accept_crew([anns, bos])
    try_each_write(team.bo, team.route)
  })
}

// The test can't make up these calls by itself.
fn try_each_write(outsider: TestClient, route: Route) {
  stop_count = outsider.send(Server.lines.one(route.line_id)).stops.size
  (first, second) = (figures(balanced[..stop_count]), figures(faulty[..stop_count]))
  id = outsider.send(Server.sheets.hand_in(route, first))
  _ = outsider.send(Server.sheets.correct(id, 0, changing(first, second)))
  _ = outsider.post_call(Server.lines.add(green_line()))
  standing = Standing { id, version: 2, status: :waiting }
  _ = outsider.post_call(Server.reviews.accept_crew(Seen.of([standing])))
}

// List what a lower role may use after `except`, so that a route that's added later is refused too.
const only_for_admins = """
  /_calls/people/* except /_calls/people/list /_calls/people/invite /_calls/people/withdraw
  /_calls/people/set_disabled
  """

// This is called for each of two users, on one server. If the test can't make an export work, it
// prints a line to add here, and a release waits for that.
fn set_up_users(name: Str) -> Customer {
  (user, signed_out, admin) = (joined(name), joined("old-{name}"), signed_in("admin"))
  expect signed_out.post("/_calls/sign_out", "").status() == 204
  ((planner, _), (leaver, leaver_id)) =
    (invited("planner-{name}", :planner), invited("left-{name}", :planner))
  line_id = admin.send(Server.lines.add(LineDetails { ..green_line(), name: "Line {name.size}" }))
  for (counter, direction) in [
    (copy user, Direction.outbound),
    (copy user, Direction.inbound),
    (copy leaver, Direction.outbound),
  ] {
    route = Route { line_id, direction }
    id = counter.send(Server.sheets.hand_in(route, figures(balanced)))
    noted = changing(figures(balanced), Figures { ..figures(balanced), note: name })
    _ = counter.send(Server.sheets.correct(id, 0, noted))
  }

  parts = [1, 2].map(number => {
    id = user.send(
      Server.sheets.hand_in(Route { line_id, direction: :outbound }, part(number, 2, balanced))
    )
    Standing { id, version: 1, status: :waiting }
  })

  admin.send(Server.reviews.accept_crew(Seen.of(parts)))

  Customer {
    people: [user],
    staff: [copy admin, copy planner],  // They may see every user's data.
    staff_only: [
      "/_calls/people/*",
      "/_calls/lines/* except /_calls/lines/list /_calls/lines/one",
      "/_calls/reviews/*",
      "/_calls/report/*",
      "/accepted-trips.csv",
    ],
    refused: [(signed_out, "/_calls/account/my_name"), (planner, only_for_admins)],
    leavers: [(leaver, admin.new_call(Server.people.set_disabled(leaver_id, true)))],
  }
}
