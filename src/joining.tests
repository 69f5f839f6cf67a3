// Who can get an account, as the app ships. The other scenes follow `anyone_may_join`.
import test_tabs { css, open_tab }
import server/members
import server/rules
import server/saved_state
import server/scenarios { anonymous, checkpoint, kill, start, wait }
import /share/trip { Route }
import ./account { mailed_code, sign_in_by_form, signed_in }
import ./main { play }
import ./lines
import ./people
import ./reset
import ./sample_trips { faulty, figures, green_line }
import ./sheets
import ./state { database }
import ./team { Team }

with scenarios, test_tabs

test "a visitor is told to ask a planner, and the server gives them no account and no mail" {
  play(() => {
    (team, tab) = (Team(), open_tab("/"))
    expect tab.is_visible("No account yet? Ask a planner for an invitation.")
    expect tab.texts(css("button")) == ["Sign in"]

    (people_before, since) = (team.pat.send(Server.people.list()), checkpoint())
    for code in [none, some("k7qm-2x9d-ht4b")] {
      expect anonymous()
          .send(Server.account.join("Di", "di@example.com", "a-password", code)) fails e
        and e.message == "You need an invitation to join."
    }

    anonymous().send(Server.reset.send_link("di@example.com"))
    inviting = Server.people.invite("Di", "di@example.com", :counter)
    expect anonymous().send(inviting) fails e and e.kind is :signed_out
    expect team.ann.send(inviting) fails e and e.kind is :forbidden
    wait(1m)
    expect since.outgoing_calls("MAIL").is_empty()
    expect team.pat.send(Server.people.list()) == people_before
  })
}

test "a planner invites a counter, who chooses a password by the link and hands in a sheet" {
  play(() => {
    team = Team()
    (pat, since) = (team.pat.open_tab("/people"), checkpoint())
    pat.type("Their name", "Di")
    pat.type("Their email", "di@example.com")
    pat.click("Invite")

    di = open_tab("/reset#{mailed_code("di", since)}", browser: "phone")
    di.type("Password", "dis-own-password")
    di.click("Set password")
    di.click("Sign in with it")
    sign_in_by_form(di, "di", "dis-own-password")
    expect di.is_visible("Your sheets") and not di.is_visible("People")
    di.click("Count a trip")
    di.click("Green to Airport")
    di.type("Left the first stop at", "08:15")
    di.click("Hand in")
    pat.click("Sheets")
    expect pat.texts(css("tbody td:nth-child(3)")) == ["Di"]
  })
}

// Saves an account that nobody was invited to, as joining did while it was open.
fn add_uninvited(email: Str) {
  with saved_state.Store = database.open(state.store_options) {
    password = members.hash_password("a-password", database)
    database.change(rules.no_caller(), (edit _db, edit tx) => {
      added = members.add_account(edit tx, email, password, database)
      members.confirm_address(edit tx, added.id, email, members.allowed_by_app(), database)
    })

    database.close()
  }
}

fn main_after_ann_joined() -> u8 {
  {
    add_uninvited("ann@example.com")
    main.main()
  } catch e {
    panic("the server didn't start: {e}")
  }
}

test "someone who joined by themselves still signs in, and sees their sheets" {
  settings: [Str] = ["ADMIN_EMAIL=admin@example.com", "ADMIN_PASSWORD=a-password"]
  scenarios.run(main_after_ann_joined, settings: settings, () => {
    line_id = signed_in("admin").send(Server.lines.add(green_line()))
    route = Route { line_id, direction: :outbound }
    _ = signed_in("ann").send(Server.sheets.hand_in(route, figures(faulty)))
    tab = open_tab("/")
    sign_in_by_form(tab, "ann", "a-password")
    expect tab.texts(css(".row-link")) == ["Green to Airport"]
  })
}
