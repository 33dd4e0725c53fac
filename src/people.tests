import test_tabs { css }
import server/scenarios
import ./actors { member, organizer }
import ./busy_cafe { BusyCafe }
import ./cards
import ./dates { february }
import ./main { play }

test "an organizer notes a visitor, and corrects the details" with scenarios, test_tabs {
  play(() => {
    tab = organizer().client.open_tab("/people")
    tab.click("Note a visitor")
    tab.type("Name", " Ann Lee ")
    tab.type("Email", "ann@example.com")
    tab.type("Phone", "5".repeat(41))
    tab.type("Private note", "Brought a moth-eaten scarf")
    tab.click("Add to the book")
    expect tab.is_visible("Keep the number to 40 characters.")
    tab.type("Phone", "555 0101")
    tab.click("Add to the book")
    expect tab.texts(css(".contact p"))
      == ["ann@example.com", "555 0101", "Brought a moth-eaten scarf"]

    tab.click("Edit details")
    expect tab.value("Name") == "Ann Lee"
    tab.type("Name", "Anne Lee")
    tab.type("Email", "")
    tab.click("Save")
    expect tab.texts(css(".contact p")) == ["555 0101", "Brought a moth-eaten scarf"]
    tab.click("People")
    expect tab.texts(css("tbody .name")) == ["Anne Lee", "Organizer"]
  })
}

test "a click outside a form loses nothing that was typed, and Escape still closes it"
    with scenarios, test_tabs {
  play(() => {
    tab = organizer().client.open_tab("/people")
    tab.click("Note a visitor")
    tab.type("Private note", "Brought a moth-eaten scarf")
    tab.point_at(css("dialog"), -50.0, -50.0)
    tab.pointer_down()
    tab.pointer_up()
    expect tab.is_visible("Who came by?")
      and tab.value("Private note") == "Brought a moth-eaten scarf"
    tab.press("escape")
    expect not tab.is_visible("Who came by?")
  })
}

test "two people can't be given the same name" with scenarios {
  play(() => {
    olive = organizer()
    (_, bo, seen) = (olive.note("Ann Lee"), olive.note("bo"), Details { name: "bo" })
    expect olive.note(" ann LEE") fails e
      and e.message.starts_with("That name is already in the book.")
    renaming = Server.people.update(bo, Edit.of(seen, Details { name: "Ann Lee" }))
    expect olive.client.send(renaming) fails e and e.field == "name"
    expect olive.client.send(Server.people.update(bo, Edit.of(seen, Details { name: "Bo" }))).name
      == "Bo"
  })
}

test "a second space doesn't make a new name, for a person or a skill" with scenarios {
  play(() => {
    olive = organizer()
    _ = (olive.note("Ann Lee"), olive.add_skill("Zip repair"))
    if each(true, false) {
      expect olive.note("Ann  Lee") fails e and e.field == "name"
    } else {
      expect olive.add_skill("Zip  repair") fails e and e.field == "name"
    }
  })
}

test "an edit from a screen that's out of date doesn't undo a newer one" with scenarios {
  play(() => {
    olive = organizer()
    (ann, seen) = (olive.note("Ann"), Details { name: "Ann" })
    _ = olive.client.send(Server.people.update(ann, Edit.of(seen, Details { ..seen, phone: "1" })))
    late = Server.people.update(ann, Edit.of(seen, Details { ..seen, phone: "2" }))
    expect olive.client.send(late) fails e and e.code == "changed_elsewhere"
  })
}

test "a learner sees only their own page, without the note, and marks only themselves away"
    with scenarios, test_tabs {
  play(() => {
    olive = organizer()
    (ann, bo) = (member(olive, "Ann"), olive.note("Bo"))
    expect ann.client.send(Server.people.profile(ann.id)).details is none
    expect ann.client.send(Server.people.profile(bo)) fails e and e.kind is :not_found
    expect ann.client.send(Server.people.set_away(bo, true)) fails e and e.kind is :not_found
    expect ann.client.open_tab("/people").is_visible("Only menders and organizers can see that.")

    tab = ann.client.open_tab("/people/{ann.id}")
    tab.click("Mark as away")
    expect olive.client.send(Server.people.profile(ann.id)).is_away
    tab.click("Mark as back")
    expect not olive.client.send(Server.people.profile(ann.id)).is_away
  })
}

test "the table has everyone's status, next steps and skills, and finds people by skill"
    with scenarios, test_tabs {
  play(() => {
    tab = BusyCafe().tom.client.open_tab("/people")
    expect tab.count(css("tbody tr")) == 13 and not tab.is_visible("Note a visitor")
    tab.type("Search", "darning")
    expect scenarios.becomes_true(2s, () => tab.count(css("tbody tr")) == 4)
    expect tab.texts(css("tbody .name")) == ["Carla Weiss", "Gus Amari", "Lia Chen", "Meg Osei"]
    expect tab.texts(css("tbody tr > :nth-child(2)")) == ["Visitor", "Away", "Learner", "Mender"]
    expect tab.texts(css(".next-step")) == [
      "Darning · Next: watch",
      "Darning · Away",
      "Darning · Next: repair alone",
      "Hems · Next: watch",
    ]
    expect tab.texts(css("tbody tr > :nth-child(4)")) == ["", "", "", "Darning, Hems"]
    expect tab.texts(css("tbody tr > :nth-child(5)")) == ["", "", "Jan 9, 2027", ""]
  })
}

test "the table has the latest step in any skill, and no skill that's been put aside"
    with scenarios, test_tabs {
  play(() => {
    BusyCafe { meg, lia, .. } = BusyCafe()
    hems = meg.client.send(Server.cards.of_person(lia.id))[1].skill_id
    meg.teach(lia.id, hems, [february])
    tab = meg.client.open_tab("/people")
    (lias_row, priyas_row) = ("tbody tr:nth-of-type(8)", "tbody tr:nth-of-type(12)")
    expect tab.texts(css("{lias_row} > :nth-child(5)")) == ["Feb 13, 2027"]
    expect tab.texts(css("{priyas_row} > :nth-child(4)")) == ["Hems, Patching"]
  })
}
