// The example in README.md, step by step.
import test_tabs { css, open_tab }
import server/scenarios { checkpoint }
import ./account { mailed_code, sign_in_by_form }
import ./main { play }

test "a newcomer hands in a count, and accepts its repair" with scenarios, test_tabs {
  play(() => {
    admin = open_tab("/")
    sign_in_by_form(admin, "admin", "a-password")
    admin.click("Add your first line")
    admin.type("Name", "Green")
    admin.type("Room on a tram, seated and standing", "40")
    admin.type("Stops", "A\nB\nC")
    admin.click("Save")

    since = checkpoint()
    admin.click("People")
    admin.type("Their name", "Cy")
    admin.type("Their email", "cy@example.com")
    admin.click("Invite")

    cy = open_tab("/reset#{mailed_code("cy", since)}", browser: "private")
    cy.type("Password", "cys-own-password")
    cy.click("Set password")
    cy.click("Sign in with it")
    sign_in_by_form(cy, "cy", "cys-own-password")
    cy.click("Count a trip")
    cy.click(css("a strong", text: "To C"))
    cy.type("Left the first stop at", "08:00")
    cy.type("On at A", "2")
    cy.type("Off at B", "5")
    cy.type("Off at C", "1")
    cy.click("Hand in")

    admin.click("Sheets")
    admin.click("Green to C")
    expect admin.is_visible("4 missed boardings at B")
    admin.click("Accept")
    admin.click("Report")
    expect admin.texts(css(".headline, .stats dd"))[..2] == ["A → B", "2.0"]
  })
}
