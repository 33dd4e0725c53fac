import test_tabs { css }
import server/scenarios
import ./actors { member, organizer }
import ./main { play }

test "a visitor is noted with what they'd like to learn, and vouched for in another skill"
    with scenarios, test_tabs {
  play(() => {
    olive = organizer()
    for name in ["Darning", "Hems", "Zippers"] { _ = olive.add_skill(name) }
    tab = olive.client.open_tab("/people")
    tab.click("Note a visitor")
    tab.type("Name", "Ann")
    tab.type("Would like to learn", "zip")
    tab.click(css("[role=option]", text: "Zippers"))
    tab.click("Add to the book")
    expect tab.texts(css(".trail [aria-current] b")) == ["Watch"]

    tab.click("Vouch for a skill")
    expect tab.texts(css("[role=menuitem]")) == ["Darning", "Hems"]
    tab.click("Darning")
    tab.click("Yes, I vouch for that")
    expect tab.texts(css(".training h3")) == ["Zippers", "Darning"]
    expect tab.texts(css(".training .badge")) == ["Next: watch", "Mender"]
    expect tab.is_visible("Came with this skill. Vouched for by Organizer on Mar 1, 2027.")
  })
}

test "a learner takes up a skill, puts it aside, picks it up and removes it"
    with scenarios, test_tabs {
  play(() => {
    olive = organizer()
    (lia, _) = (member(olive, "Lia"), olive.add_skill("Darning"))
    tab = lia.client.open_tab("/people/{lia.id}")
    expect not tab.is_visible("Vouch for a skill")
    tab.click("Add a skill to learn")
    tab.click("Darning")
    for (choice, status) in [
      ("Put it aside for now", "Put aside"),
      ("Pick it up again", "Next: watch"),
    ] {
      tab.click("More for Darning")
      tab.click(choice)
      expect tab.texts(css(".training .badge")) == [status]
    }

    tab.click("More for Darning")
    tab.click("Remove from this page")
    expect tab.is_visible("No skills here yet.")
  })
}
