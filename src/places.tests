import calls { Seen }
import json
import test_tabs { css }
import server/scenarios
import ./dates { february, march }
import ./invitations
import ./main { play }
import ./seating_cafe { seating_cafe }

test "a mender has 2 places until they or an organizer change that on their page"
    with scenarios, test_tabs {
  play(() => {
    cafe = seating_cafe()
    tab = each(cafe.meg, cafe.olive).client.open_tab("/people/{cafe.meg.id}")
    expect tab.value("Places at each session") == "2"
    for count in [0, 6] {
      tab.type("Places at each session", "{count}")
      tab.click("Save places")
      expect cafe.places_of("Meg") == count and cafe.places_of("Tom") == 2
    }

    tab.type("Places at each session", "7")
    tab.click("Save places")
    expect tab.is_visible("Enter a number from 0 to 6.") and cafe.places_of("Meg") == 6
  })
}

test "the server refuses a number that's out of range, or is for someone else" with scenarios {
  play(() => {
    cafe = seating_cafe()
    for (count, status) in [(7, 400), (-1, 400), (3, 200)] {
      body = json.fill(`{"id": ?, "change": {"was": 2, "now": ?}}`, cafe.meg.id, count)
      expect cafe.meg.client.post("/_calls/places/update", body).status() == status
    }

    expect cafe.tom.client.send(cafe.giving_places("Meg", 1)) fails e and e.kind is :forbidden
    expect cafe.lia.client.send(cafe.giving_places("Meg", 1)) fails e and e.kind is :not_found
    expect cafe.places_of("Meg") == 3
  })
}

test "a learner has no places, and a mender isn't shown another's" with scenarios, test_tabs {
  play(() => {
    cafe = seating_cafe()
    for caller in [cafe.lia, cafe.olive] {
      expect caller.client.send(cafe.giving_places("Lia", 1)) fails e and e.kind is :forbidden
      expect caller.client.open_tab("/people/{cafe.lia.id}").count(css("#places")) == 0
    }

    expect cafe.tom.client.open_tab("/people/{cafe.meg.id}").count(css("#places")) == 0
  })
}

test "places can't be lowered below the number seated, and the earliest such day is named"
    with scenarios, test_tabs {
  play(() => {
    cafe = seating_cafe()
    for day in [march(13), february] {
      for name in ["Lia", "Ann"] { cafe.invite(name, "Darning", day) }
    }

    tab = cafe.meg.client.open_tab("/people/{cafe.meg.id}")
    tab.type("Places at each session", "1")
    for (day, date) in [(february, "February 13, 2027"), (march(13), "March 13, 2027")] {
      tab.click("Save places")
      expect tab.is_visible("Meg has 2 learners seated on {date}, so can't have fewer places.")
      expect cafe.places_of("Meg") == 2
      cafe.answer("Ann", :not_coming, day)
    }

    tab.click("Save places")
    expect cafe.places_of("Meg") == 1
  })
}

test "places change neither coverage nor the ranking, and each session has its own" with scenarios {
  play(() => {
    cafe = seating_cafe()
    olive = cafe.olive.client
    cafe.set_places("Meg", 0)
    first = copy (olive.send(Server.invitations.desk(february)) else never).suggestions[0]
    expect (first.card.person, first.mender_count, first.choice) == ("Lia", 1, none)

    cafe.set_places("Meg", 2)
    _ = cafe.fill()
    expect olive.send(cafe.giving_places("Meg", 1)) fails e and e.message.contains("February 13")
    olive.send(Server.invitations.withdraw(february, cafe.id("Ann"), Seen.of(none)))
    cafe.set_places("Meg", 1)
    for (day, left) in [(february, 0), (march(13), 1)] {
      expect olive.send(Server.invitations.desk(day))?.menders[0].places_left == left
    }
  })
}

test "a mender who is invited to learn another skill keeps their places" with scenarios {
  play(() => {
    cafe = seating_cafe()
    cafe.olive.enroll(cafe.meg.id, cafe.id("Zippers"))
    cafe.invite("Lia", "Darning")
    cafe.invite("Meg", "Zippers")
    cafe.invite("Ann", "Darning")
    expect cafe.seats() == "Ann:Meg Lia:Meg Meg:Priya"
  })
}
