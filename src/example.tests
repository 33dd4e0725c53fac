// Follows the example in README.md, so change the two together.
import test_tabs { BrowserTab, css }
import server/scenarios { anonymous, checkpoint }
import ./actors { organizer, sign_in_by_form }
import ./inbox { emailed, letters_to, mailed_code }
import ./main { play }

fn begin_noting(tab: BrowserTab, name: Str) {
  tab.click("People")
  tab.click("Note a visitor")
  tab.type("Name", name)
  tab.type("Email", "{name.lower_ascii()}@example.com")
}

test "from an empty book, a visitor is noted, ranked and invited, and takes a first step"
    with scenarios, test_tabs {
  play(() => {
    (olives, since) = (organizer().client.open_tab("/"), checkpoint())
    olives.click("Skills")
    olives.click("Add a skill")
    olives.type("Name", "Darning")
    olives.click("Add the skill")

    olives.click("Sessions")
    olives.click("Add a session")
    olives.type("Starts at", "10:30")
    olives.click("Add the session")

    begin_noting(olives, "Meg")
    olives.click("Add to the book")
    olives.click("Vouch for a skill")
    olives.click(css("[role=menuitem]", text: "Darning"))
    olives.click("Yes, I vouch for that")
    olives.click("Email them a sign-in link")

    begin_noting(olives, "Lia")
    olives.type("Would like to learn", "Darning")
    olives.click(css("[role=option]", text: "Darning"))
    olives.click("Add to the book")

    olives.click("Invitations")
    olives.type("Session", "2027-03-01")
    expect olives.texts(css(".suggestions .name")) == ["Lia"]
    expect olives.is_visible("Would sit with Meg")
    olives.click("Invite Lia for Darning")
    expect emailed(since) == "lia meg" and olives.texts(css(".delivery")) == ["Emailed"]
    expect letters_to("lia", since)[0].contains("Your next step in Darning is to watch.")

    megs = anonymous().open_tab("/reset#{mailed_code("meg", since)}")
    megs.type("Password", "a-password")
    megs.click("Set password")
    megs.click("Sign in with it")
    sign_in_by_form(megs, "meg", "a-password")
    megs.click("Record that Lia watched: Darning")
    megs.click("Record the step")
    megs.click("Skills")
    expect megs.texts(css(".learner .person small")) == ["Next: help"]
  })
}
