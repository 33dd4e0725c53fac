import tasks
import test_tabs { css }
import server/scenarios { checkpoint, wait }
import ./attendance
import ./busy_cafe { BusyCafe }
import ./class_cafe { Class }
import ./dates { april, december, february, january, march, november }
import ./inbox { emailed, letters_to }
import ./main { play }
import ./people
import ./quiet_cafe { quiet_cafe }
import ./steps { NewStep }

test "someone is invited to a session once, even by several calls at the same time" with scenarios {
  play(() => {
    simulate(only: [], () => {
      Class { olive, lia, darning, .. } = Class()
      inviting = Server.invitations.invite(march(2), lia.id, darning)
      replies = tasks.map_index(4, _ => olive.client.post_call(inviting))
      expect replies.count(reply => reply.status() == 200) == 1
      expect olive.refusal(inviting) == "Lia is already invited to that session."
    })
  })
}

test "nobody is invited to a session that's over, or that's no use to them" with scenarios {
  play(() => {
    Class { olive, meg, lia, darning } = Class()
    expect olive.refusal(Server.invitations.invite(february, lia.id, darning))
      == "That session is over."
    expect olive.refusal(Server.invitations.invite(march(2), meg.id, darning))
      == "Meg has no step to take in Darning at that session."

    inviting = Server.invitations.invite(march(2), lia.id, darning)
    expect meg.client.send(inviting) fails e and e.kind is :forbidden
    lia.client.send(Server.attendance.answer(march(2), lia.id, :not_coming))
    expect olive.refusal(inviting) == "Lia can't come to that session."
    wait(48h)
    expect olive.client.send(Server.invitations.desk(march(2))) is none
  })
}

test "an invitation isn't withdrawn from someone who has just said yes, until that's been seen"
    with scenarios {
  play(() => {
    Class { olive, lia, darning, .. } = Class()
    olive.client.send(Server.invitations.invite(march(2), lia.id, darning))
    expect olive.client.send(Server.attendance.for_day(march(2))).learners[0].skills == ["Darning"]

    lia.client.send(Server.attendance.answer(march(2), lia.id, :coming))
    expect olive.client.send(Server.invitations.withdraw(march(2), lia.id, Seen.of(none))) fails e
      and e.code == "changed_elsewhere"
    olive.client.send(Server.invitations.withdraw(march(2), lia.id, Seen.of(some(Answer.coming))))
    expect olive.client.send(Server.attendance.for_day(march(2))).learners.is_empty()
  })
}

test "an invitation says so once its learner has no step to take" with scenarios {
  play(() => {
    Class { olive, lia, darning, .. } = Class()
    olive.client.send(Server.invitations.invite(march(1), lia.id, darning))
    lia.client.send(Server.people.set_away(lia.id, true))
    expect (olive.client.send(Server.invitations.desk(march(1))) else never).invited[0].skill
      is none
  })
}

test "invitations go when their session is called off" with scenarios {
  play(() => {
    Class { olive, lia, darning, .. } = Class()
    olive.client.send(Server.invitations.invite(march(2), lia.id, darning))
    olive.client.send(Server.sessions.cancel(march(2)))
    olive.plan(march(2))
    expect olive.client.send(Server.invitations.desk(march(2)))?.invited.size == 0
  })
}

test "learners who tie in every other way go by name, and not by who was noted first"
    with scenarios {
  play(() => {
    Class { olive, darning, .. } = Class()
    for name in ["Zoe", "bo", "Al"] { _ = olive.note(name, wants: [darning]) }
    shown = olive.client.send(Server.invitations.desk(none)) else never
    expect shown.suggestions.map(it => it.card.person) == ["Al", "bo", "Lia", "Zoe"]
  })
}

test "a learner has waited since the day that they took the skill up" with scenarios {
  play(() => {
    Class { olive, darning, .. } = Class()
    olive.plan(march(13))
    al = olive.note("Al")
    wait(24h)
    _ = olive.note("Bo", wants: [darning])
    wait(24h)
    olive.enroll(al, darning)
    shown = olive.client.send(Server.invitations.desk(none)) else never
    expect shown.suggestions.map(it => "{it.card.person} {it.card.since}")
      == ["Lia 2027-03-01", "Bo 2027-03-02", "Al 2027-03-03"]
  })
}

test "each guest is listed with their own phone number and answer" with scenarios {
  play(() => {
    BusyCafe { olive, lia, darning, carla, .. } = BusyCafe()
    for id in [lia.id, carla] {
      olive.client.send(Server.invitations.invite(march(13), id, darning))
    }

    lia.client.send(Server.attendance.answer(march(13), lia.id, :coming))
    shown = olive.client.send(Server.invitations.desk(none)) else never
    expect shown.invited.map(it => "{it.name}: {it.phone}")
      == ["Carla Weiss: 555 0142", "Lia Chen: "]
    expect shown.invited.map(it => it.answer) == [none, some(:coming)]
  })
}

// ## Through the page

test "the page ranks learners by their skill's menders, and says why" with scenarios, test_tabs {
  play(() => {
    tab = BusyCafe().olive.client.open_tab("/invitations")
    expect tab.texts(css(".place")) == ["1", "2", "3", "4", "5", "6"]
    expect tab.texts(css(".suggestions .name"))
      == ["Elsa Berg", "Lia Chen", "Ben Okafor", "Carla Weiss", "Dev Patel", "Lia Chen"]
    expect tab.texts(css(".suggestions .person small")) == [
      "Leatherwork · Next: watch", "Darning · Next: repair alone", "Zippers · Next: help",
      "Darning · Next: watch", "Patching · Next: repair alone", "Hems · Next: watch",
    ]
    expect tab.texts(css(".hold")) == [
      "Nobody covers this", "Rests on one mender", "Rests on one mender", "Rests on one mender",
      "Shared by 2 menders", "Shared by 3 menders",
    ]
    expect tab.texts(css(".caution")) == ["Nobody will be there to teach Leatherwork."]
  })
}

test "the ranking follows a mender who arrives or goes away, but not one who misses a session"
    with scenarios, test_tabs {
  play(() => {
    BusyCafe { olive, meg, tom, lia, darning, .. } = BusyCafe()
    tom.client.send(Server.attendance.answer(march(13), tom.id, :not_coming))
    tab = olive.client.open_tab("/invitations")
    expect tab.texts(css("li:nth-child(3) .caution")) == ["Nobody will be there to teach Zippers."]

    last = NewStep { person_id: lia.id, skill_id: darning, stage: :repair, session: february }
    meg.client.send(Server.steps.record(last, ""))
    tom.client.send(Server.people.set_away(tom.id, true))
    tab.reload()
    expect tab.texts(css(".suggestions .name"))
      == ["Ben Okafor", "Elsa Berg", "Dev Patel", "Carla Weiss", "Lia Chen"]
  })
}

test "an organizer invites someone to one session, notes the answer, and withdraws"
    with scenarios, test_tabs {
  play(() => {
    tab = BusyCafe().olive.client.open_tab("/invitations")
    tab.type("Session", "{april}")
    tab.click("Invite Lia Chen for Hems")
    tab.click("Invite Ben Okafor for Zippers")
    expect tab.texts(css("#invited .person small")) == ["Zippers", "Hems"]
    expect tab.texts(css(".suggestions .name")) == ["Elsa Berg", "Carla Weiss", "Dev Patel"]

    tab.click("No from Lia Chen")
    for name in ["Lia Chen", "Ben Okafor"] {
      tab.click("Withdraw {name}")
      tab.click("Withdraw it")
    }

    expect tab.texts(css(".suggestions .name"))
      == ["Elsa Berg", "Ben Okafor", "Carla Weiss", "Dev Patel"]
    tab.type("Session", "{march(13)}")
    expect tab.count(css(".suggestions .name")) == 6
  })
}

test "withdrawing a mender's invitation to learn clears their yes, but not the seats with them"
    with scenarios, test_tabs {
  play(() => {
    (cafe, since) = (quiet_cafe(), checkpoint())
    cafe.meg.enroll(cafe.meg.id, cafe.id("Zippers"))
    cafe.invite("Meg", "Zippers")
    cafe.meg.client.send(Server.attendance.answer(february, cafe.meg.id, :coming))
    expect emailed(since) == "meg" and cafe.seats() == "Ann:Meg Ben:Tom Meg:Tom"

    cafe.withdraw("Meg")
    expect emailed(since) == "meg meg" and cafe.seats() == "Ann:Meg Ben:Tom"
    expect letters_to("meg", since)[1].contains("can't offer you practice on Saturday, February 13")
    tab = cafe.olive.client.open_tab("/invitations")
    expect tab.texts(css("#menders .name")) == ["Meg", "Priya", "Tom"]
    expect tab.texts(css("#menders .badge")) == ["No answer", "No answer", "No answer"]
    expect tab.texts(css(".places-left")) == ["1 place left", "2 places left", "1 place left"]
  })
}

test "someone who finishes a skill early is ranked for another only once that invitation is withdrawn"
    with scenarios, test_tabs {
  play(() => {
    cafe = quiet_cafe()
    (ann, hems) = (cafe.id("Ann"), cafe.id("Hems"))
    cafe.olive.enroll(ann, hems)
    days = [november, december, january]
    for day in days { cafe.olive.plan(day) }
    cafe.meg.teach(ann, cafe.id("Darning"), days)

    tab = cafe.olive.client.open_tab("/invitations")
    expect tab.texts(css("#invited .name")) == ["Ann", "Ben"]
    expect tab.texts(css("#invited .person small")) == ["No step to take now", "Zippers"]
    expect cafe.seats() == "Ben:Tom" and cafe.in_need() == ""
    expect cafe.ranking() == ["Lia Darning Ann"]
    expect cafe.olive.refusal(Server.invitations.invite(february, ann, hems))
      == "Ann is already invited to that session."

    cafe.withdraw("Ann")
    expect cafe.ranking() == ["Ann Hems Priya", "Lia Darning Ann"]
  })
}
