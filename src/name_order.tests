// The order of people and skills whose names have capitals or accents.
import calls { Seen }
import test_tabs { css }
import server/scenarios
import ./actors { Actor, organizer }
import ./attendance
import ./cards
import ./coverage
import ./dates { march }
import ./filling
import ./invitations
import ./letters
import ./main { play }
import ./quiet_cafe { quiet_cafe }
import ./sheet
import ./sign_ins
import ./skills

test "an accented name keeps its place in a tie, and in the plan" with scenarios, test_tabs {
  play(() => {
    cafe = quiet_cafe()
    for name in ["Zoe", "Émile", "Yan"] { _ = cafe.olive.note(name, wants: [cafe.id("Hems")]) }
    tab = cafe.olive.client.open_tab("/invitations")
    expect tab.texts(css(".suggestions .name")) == ["Émile", "Lia", "Yan", "Zoe"]
    tab.click("Fill the places")
    expect tab.texts(css(".placements .name"))
      == ["Émile with Priya, for Hems", "Lia with Meg, for Darning", "Yan with Priya, for Hems"]
    tab.click("Cancel")

    _ = cafe.olive.note("Emile", wants: [cafe.id("Hems")])
    tab.reload()
    expect tab.texts(css(".suggestions .name")) == ["Emile", "Émile", "Lia", "Yan", "Zoe"]
    tab.click("People")
    expect tab.texts(css("tbody .name"))
      == ["Ann", "Ben", "Emile", "Émile", "Lia", "Meg", "Organizer", "Priya", "Tom", "Yan", "Zoe"]
  })
}

test "a mender with an accented name is listed and chosen by its letters"
    with scenarios, test_tabs {
  play(() => {
    cafe = quiet_cafe()
    cafe.olive.vouch(cafe.olive.note("Ágnes"), cafe.id("Hems"))
    _ = cafe.olive.note("Zoe", wants: [cafe.id("Hems")])
    tab = cafe.olive.client.open_tab("/invitations")
    expect tab.texts(css("#menders .name")) == ["Ágnes", "Meg", "Priya", "Tom"]
    expect tab.texts(css(".choice")) == ["Would sit with Meg", "Would sit with Ágnes"]
    tab.click("Invite Zoe for Hems")
    expect cafe.seats() == "Ann:Meg Ben:Tom Zoe:Ágnes"
  })
}

test "a skill with an accented name is offered by its letters" with scenarios, test_tabs {
  play(() => {
    olive = quiet_cafe().olive
    _ = olive.add_skill("Éclairage")
    tab = olive.client.open_tab("/people")
    tab.click("Note a visitor")
    tab.click("Would like to learn")
    expect tab.texts(css("[role=option]")) == ["Darning", "Éclairage", "Hems", "Zippers"]
  })
}

// These were put in order by hand. Digits and punctuation count as they're written.
table Spelling | text: Str {
  adam         | "adam"
  agnes        | "Ágnes"
  ann_10       | "Ann 10"
  ann_2        | "Ann 2"
  ann_lee      | "Ann-Lee"
  asa          | "ÅSA"
  celik        | "çelik"
  emile        | "Emile"
  emile_acute  | "Émile"
  emma         | "E\u{300}mma"
  eva          | "Eva"
  lucja        | "Łucja"
  lucy         | "Lucy"
  muller       | "Müller"
  munro        | "Munro"
  oystein      | "Øystein"
  pat          | "Pat"
  yan          | "Yan"
  zofia        | "Żofia"
  zoya         | "Zoya"
}

type Spellings = List<Spelling> where it.size <= 6

// Each name is given to a skill, to a mender of Hems and to a learner of it. Olive takes up those
// skills, and it's on her page that they're listed.
fn add_namesakes(olive: Actor, hems: Str, name: Str) {
  olive.enroll(olive.id, olive.add_skill(name))
  olive.vouch(olive.note("{name} M"), hems)
  _ = olive.note("{name} L", wants: [hems])
}

fn check_every_list(drawn: [Spelling]) {
  (olive, day) = (organizer(), march(13))
  (client, hems) = (olive.client, olive.add_skill("Hems"))
  olive.plan(day)
  for spelling in Set.of(drawn) { add_namesakes(olive, hems, spelling.text) }
  names = Spelling.all.filter(it => drawn.has(it)).map(it => Text(it.text))
  (menders, learners) = (names.map(it => "{it} M"), names.map(it => "{it} L"))

  expect client.send(Server.skills.list())
      .filter(it => it.id != hems)
      .map(it => Text(it.details.name))
    == names
  expect client.send(Server.cards.of_person(olive.id)).map(it => it.skill) == names
  covered = client.send(Server.coverage.of_skills())
  expect covered[..names.size].map(it => Text(it.skill.details.name)) == names
  expect covered[names.size].menders.map(it => it.person) == menders
  expect covered[names.size].learners.map(it => it.person) == learners
  expect client.send(Server.sign_ins.locked_out()).map(it => it.name) == menders
  ready = client.send(Server.sheet.for_day(day)).learners
  expect ready.filter(it => it.skill_id == hems).map(it => it.person) == learners

  desk = client.send(Server.invitations.desk(day)) else never
  expect desk.menders.map(it => it.name) == menders
  expect desk.suggestions[..names.size].map(it => it.card.skill) == names
  expect desk.suggestions[names.size..].map(it => it.card.person) == learners

  // Each learner gets the first mender who has nobody yet.
  plan = client.send(Server.filling.plan(day))
  expect plan.map(it => it.person) == learners and plan.map(it => it.mender) == menders
  client.send(Server.filling.carry_out(day, Seen.of(plan)))
  expect client.send(Server.invitations.desk(day))?.invited.map(it => it.name) == learners
  expect client.send(Server.letters.addressees(day)).map(it => it.name) == learners
  guests = client.send(Server.attendance.for_day(day))
  expect guests.menders.map(it => it.name) == menders
  expect guests.learners.map(it => it.name) == learners
}

test "every list goes by the letters of the names, in whatever order they were added" (
  drawn: Spellings,
) with scenarios {
  set_time_limit(2m)
  play(() => check_every_list(drawn))
}

test "every list has all of those names in order" with scenarios {
  play(() => check_every_list(Spelling.all.reversed()))
}
