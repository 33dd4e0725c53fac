import calls { Seen }
import tasks
import test_tabs { css }
import server/scenarios { becomes_true, checkpoint, move_clock, wait }
import ./actors { signed_in }
import ./attendance { Answer }
import ./cafe { Cafe }
import ./cards
import ./dates { february, january, march }
import ./erasing
import ./inbox { emailed }
import ./learning
import ./main { play }
import ./people
import ./seating_cafe { seating_cafe }
import ./sheet
import ./sign_ins
import ./steps { NewStep }

// Ben, for Zippers, and Eva, for Hems, sit with Priya in February and in March.
fn with_priya_full() -> Cafe {
  cafe = seating_cafe()
  for day in [february, march(13)] {
    cafe.invite("Ben", "Zippers", day)
    cafe.invite("Eva", "Hems", day)
    expect cafe.seat("Eva", "Priya", day) == ""
    expect cafe.seats(day) == "Ben:Priya Eva:Priya"
  }

  cafe
}

test "an organizer seats an invited learner with a free mender, and with nobody else"
    with test_tabs, scenarios {
  play(() => {
    cafe = with_priya_full()
    expect cafe.seat("Dev", "Tom") == "Dev isn't invited to that session."
    expect cafe.seat("Ben", "Tom", january) == "That session is over."
    cafe.answer("Tom", :not_coming)
    for name in ["Meg", "Tom", "Ben"] {
      expect cafe.seat("Ben", name) == "{name} can't teach Ben at that session."
    }

    cafe.invite("Dev", "Zippers")
    expect cafe.seat("Dev", "Priya") == "Priya has no place left at that session."
    expect cafe.seat("Eva", "Meg") == "" and cafe.seat("Dev", "Priya") == ""
    cafe.answer("Eva", :not_coming)
    expect cafe.seat("Eva", "Meg") == "Eva doesn't need a mender at that session."
    expect cafe.tom.client.open_tab("/sessions/{february}").texts(css("#learners .person small"))
      == ["Zippers, with Priya", "Zippers, with Priya", "Hems"]
  })
}

type Setback = says_no | goes_away | puts_it_aside | removes_it | is_turned_off | is_erased

// This happens to someone, in Hems or in February, and is then undone if it can be.
fn suffer(cafe: Cafe, name: Str, setback: Setback) {
  (olive, id, hems) = (cafe.olive.client, cafe.id(name), cafe.id("Hems"))
  match setback {
    :says_no => for given in [Answer.not_coming, :coming] { cafe.answer(name, given) }
    :goes_away => for is_away in [true, false] { olive.send(Server.people.set_away(id, is_away)) }
    :puts_it_aside => for is_aside in [true, false] {
      olive.send(Server.learning.put_aside(id, hems, is_aside))
    }
    :removes_it => {
      olive.send(Server.learning.remove(id, hems))
      if name == "Priya" { cafe.olive.vouch(id, hems) } else { cafe.olive.enroll(id, hems) }
    }
    :is_turned_off => olive.send(Server.sign_ins.set_disabled(id, true))
    :is_erased =>
      olive.send(Server.erasing.erase(Seen.of(olive.send(Server.erasing.preview(id)) else never)))
  }
}

test "a mender's setback costs just the seats that rested on it, for good, and no invitation"
    with scenarios {
  play(() => {
    (cafe, setback) = (with_priya_full(), each(Setback.all))
    suffer(cafe, "Priya", setback)
    expect (cafe.seats(), cafe.seats(march(13))) == match setback {
      :says_no => ("", "Ben:Priya Eva:Priya")
      :puts_it_aside | :removes_it => ("Ben:Priya", "Ben:Priya")
      :goes_away | :is_turned_off | :is_erased => ("", "")
    }

    expect cafe.seat("Eva", "Tom") == ""
  })
}

test "a learner's setback costs just their own seats, for good" with scenarios {
  play(() => {
    (cafe, setback) = (with_priya_full(), each(Setback.all.filter(it => it is not :is_turned_off)))
    suffer(cafe, "Eva", setback)
    expect cafe.seats() == "Ben:Priya"
    expect cafe.seats(march(13))
      == if setback is :says_no { "Ben:Priya Eva:Priya" } else { "Ben:Priya" }
  })
}

test "a seat goes with its invitation, or its session" with scenarios {
  play(() => {
    cafe = with_priya_full()
    cafe.withdraw("Eva")
    cafe.olive.client.send(Server.sessions.cancel(march(13)))
    cafe.olive.plan(march(13))
    expect cafe.seats() == "Ben:Priya" and cafe.seats(march(13)) == ""
    cafe.set_places("Priya", 1)
  })
}

test "a new mender's seats go if their last step is taken back" with scenarios {
  play(() => {
    var cafe = seating_cafe()
    cafe.skip_to("2027-02-13T12:00:00Z")
    (lia, darning) = (cafe.lia.id, cafe.id("Darning"))
    cafe.invite("Lia", "Darning")
    cafe.meg.client.send(
      Server.steps.record(
        NewStep { person_id: lia, skill_id: darning, stage: :repair, session: february },
        "",
      )
    )
    expect cafe.seat("Lia", "Lia") == "Lia can't teach Lia at that session."
    cafe.invite("Ann", "Darning")
    expect cafe.seat("Ann", "Lia") == "" and cafe.seats() == "Ann:Lia Lia:Meg"

    taken = cafe.olive.client.send(Server.cards.of_person(lia))[0].steps
    cafe.olive.client.send(Server.steps.take_back(lia, darning, Seen.of(taken)))
    expect cafe.seats() == "Lia:Meg"
  })
}

test "seats end with their session, even if a change of time zone reopens it" with scenarios {
  play(() => {
    var cafe = with_priya_full()
    cafe.skip_to("2027-02-13T23:00:00Z")
    olive = cafe.olive.client
    expect cafe.seats() == "Ben:Priya Eva:Priya"
    if each(true, false) {
      move_clock(2h)
    } else {
      olive.send(Server.sessions.set_time_zone("Asia/Tokyo"))
    }

    expect cafe.seats() == ""

    olive.send(Server.sessions.set_time_zone("America/Lima"))
    expect olive.send(Server.sheet.for_day(february)).session.timing is :today
    expect cafe.seats() == "" and cafe.seats(march(13)) == "Ben:Priya Eva:Priya"
  })
}

// ## Inviting

test "the book's choice goes to who said yes, then to who has fewest, and then by name"
    with scenarios {
  play(() => {
    cafe = seating_cafe()
    expect cafe.ranking() == [
      "Lia Darning Meg", "Ann Darning Meg", "Joe Darning Meg", "Ben Zippers Priya",
      "Dev Zippers Priya", "Joe Hems Meg", "Eva Hems Meg", "Finn Hems Meg",
    ]

    for name in ["Joe", "Eva"] { cafe.invite(name, "Hems") }
    expect cafe.ranking().last() == "Finn Hems Tom"
    cafe.answer("Priya", :coming)
    cafe.invite("Finn", "Hems")
    expect cafe.seats() == "Eva:Priya Finn:Priya Joe:Meg"
    expect cafe.ranking()[2..] == ["Ben Zippers Tom", "Dev Zippers Tom"]
  })
}

test "Invite seats a learner, and asks first if there's no place" with scenarios, test_tabs {
  play(() => {
    cafe = seating_cafe()
    cafe.answer("Tom", :coming)
    tab = cafe.olive.client.open_tab("/invitations")
    for row in ["Ben for Zippers", "Dev for Zippers", "Eva for Hems", "Lia for Darning"] {
      tab.click("Invite {row}")
    }

    expect cafe.seats() == "Ben:Tom Dev:Tom Eva:Meg Lia:Meg"
    expect tab.texts(css(".suggestions .name")) == ["Ann", "Joe", "Joe", "Finn"]
    expect tab.texts(css(".choice"))
      == ["There's no place", "There's no place", "Would sit with Priya", "Would sit with Priya"]

    wait(30s)
    since = checkpoint()
    tab.click("Invite Ann for Darning")
    expect tab.is_visible("Invite Ann without a seat?")
    tab.click("Cancel")
    expect emailed(since) == "" and tab.count(css("#invited .name")) == 4

    tab.click("Invite Ann for Darning")
    tab.click("Invite anyway")
    expect emailed(since) == "ann" and tab.count(css("#invited .name")) == 5
    expect cafe.seats() == "Ben:Tom Dev:Tom Eva:Meg Lia:Meg"
  })
}

test "Invite goes by the places at that moment, and not by the row that was drawn"
    with scenarios, test_tabs {
  play(() => {
    cafe = seating_cafe()
    cafe.invite("Lia", "Darning")
    tab = cafe.olive.client.open_tab(each("/", "/invitations"))
    expect tab.texts(css(".choice"))[0] == "Would sit with Meg"
    cafe.invite("Joe", "Darning")
    tab.click("Invite Ann for Darning")
    expect tab.is_visible("No mender in Darning has a place for Ann.")

    cafe.answer("Lia", :not_coming)
    tab.click("Invite anyway")
    expect cafe.seats() == "Ann:Meg Joe:Meg"
  })
}

test "of two organizers who invite at once for the last place, one is asked first" with scenarios {
  play(() => {
    cafe = seating_cafe()
    cafe.olive.client.send(Server.sign_ins.set_role(cafe.priya.id, :organizer))
    cafe.invite("Lia", "Darning")
    (organizers, learners) = ([cafe.olive, signed_in("priya")], ["Ann", "Joe"])
    simulate(only: [], () => {
      codes = tasks.map_index(2, i => {
        inviting = Server.invitations.invite(february, cafe.id(learners[i]), cafe.id("Darning"))
        organizers[i].client.send(inviting) catch refusal { return refusal.code else "other" }
        ""
      })

      expect codes.sorted() == ["", "no_place"]
      (seated, asked) = if codes[0] == "" { ("Ann", "Joe") } else { ("Joe", "Ann") }
      expect cafe.seats() == "{seated}:Meg Lia:Meg" and cafe.ranking()[0] == "{asked} Darning -"
    })
  })
}

// ## The Invitations screen

test "an organizer sees who has a place left, moves one learner and seats another"
    with scenarios, test_tabs {
  play(() => {
    cafe = seating_cafe()
    cafe.answer("Tom", :coming)
    for name in ["Ben", "Dev"] { cafe.invite(name, "Zippers") }
    cafe.invite("Eva", "Hems")
    for name in ["Lia", "Ann"] { cafe.invite(name, "Darning") }
    wait(30s)

    (tab, since) = (cafe.olive.client.open_tab("/invitations"), checkpoint())
    expect tab.texts(css("#menders .name")) == ["Meg", "Priya", "Tom"]
    expect tab.texts(css("#menders .person small"))
      == ["Darning, Hems", "Hems, Zippers", "Hems, Zippers"]
    expect tab.texts(css("#menders .badge")) == ["No answer", "No answer", "Yes"]
    expect tab.texts(css(".places-left")) == ["No place left", "2 places left", "No place left"]
    expect tab.texts(css("#invited .name")) == ["Ann", "Ben", "Dev", "Eva", "Lia"]
    expect tab.texts(css(".seat"))
      == ["Needs a mender", "With Tom", "With Tom", "With Meg", "With Meg"]
    expect not tab.is_visible("Seat Ann") and not tab.is_visible("Move Lia")
    expect cafe.seat("Eva", "Tom") == "Tom has no place left at that session."

    for (button, mender) in [("Move Eva", "Priya"), ("Seat Ann", "Meg")] {
      tab.click(button)
      expect tab.texts(css("[role=menuitem]")) == ["With {mender}"]
      tab.click(css("[role=menuitem]"))
    }

    expect cafe.seat("Ann", "Priya") == "Priya can't teach Ann at that session."
    expect tab.texts(css(".seat")) == ["With Meg", "With Tom", "With Tom", "With Priya", "With Meg"]
    expect tab.texts(css(".places-left")) == ["No place left", "1 place left", "No place left"]
    expect not tab.is_visible("Move Eva") and emailed(since) == ""
  })
}

test "when the one darner says no, the Invited list says who needs a mender"
    with scenarios, test_tabs {
  play(() => {
    cafe = seating_cafe()
    for name in ["Lia", "Ann", "Joe"] { cafe.invite(name, "Darning") }
    cafe.olive.client.send(Server.people.set_away(cafe.tom.id, true))
    cafe.answer("Joe", :not_coming)
    tab = cafe.olive.client.open_tab("/invitations")
    cafe.answer("Meg", :not_coming)
    expect becomes_true(3s, () => tab.texts(css(".seat")) == ["Needs a mender", "Needs a mender"])
    expect tab.texts(css("#menders .badge")) == ["No", "No answer"]
      and not tab.is_visible("Seat Ann")
  })
}
