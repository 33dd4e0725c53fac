// The order of people and skills whose names have capitals or accents.
import test_tabs { css }
import server/scenarios
import ./main { play }
import ./quiet_cafe { quiet_cafe }

test "an accented name keeps its place in a tie, and in the plan" with scenarios, test_tabs {
  play(() => {
    cafe = quiet_cafe()
    for name in ["Zoe", "Émile", "Yan"] { _ = cafe.olive.note(name, wants: [cafe.id("Hems")]) }
    tab = cafe.olive.client.open_tab("/invitations")
    expect tab.texts(css(".suggestions .name")) == ["Émile", "Lia", "Yan", "Zoe"]
    tab.click("Fill the places")
    expect tab.texts(css(".placements .name"))
      == ["Émile with Priya, for Hems", "Lia with Meg, for Darning", "Yan with Priya, for Hems"]
    tab.click("Cancel")

    _ = cafe.olive.note("Emile", wants: [cafe.id("Hems")])
    tab.reload()
    expect tab.texts(css(".suggestions .name")) == ["Emile", "Émile", "Lia", "Yan", "Zoe"]
    tab.click("People")
    expect tab.texts(css("tbody .name"))
      == ["Ann", "Ben", "Emile", "Émile", "Lia", "Meg", "Organizer", "Priya", "Tom", "Yan", "Zoe"]
  })
}

test "a mender with an accented name is listed and chosen by its letters"
    with scenarios, test_tabs {
  play(() => {
    cafe = quiet_cafe()
    cafe.olive.vouch(cafe.olive.note("Ágnes"), cafe.id("Hems"))
    _ = cafe.olive.note("Zoe", wants: [cafe.id("Hems")])
    tab = cafe.olive.client.open_tab("/invitations")
    expect tab.texts(css("#menders .name")) == ["Ágnes", "Meg", "Priya", "Tom"]
    expect tab.texts(css(".choice")) == ["Would sit with Meg", "Would sit with Ágnes"]
    tab.click("Invite Zoe for Hems")
    expect cafe.seats() == "Ann:Meg Ben:Tom Zoe:Ágnes"
  })
}

test "a skill with an accented name is offered by its letters" with scenarios, test_tabs {
  play(() => {
    olive = quiet_cafe().olive
    _ = olive.add_skill("Éclairage")
    tab = olive.client.open_tab("/people")
    tab.click("Note a visitor")
    tab.click("Would like to learn")
    expect tab.texts(css("[role=option]")) == ["Darning", "Éclairage", "Hems", "Zippers"]
  })
}
