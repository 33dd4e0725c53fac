import test_tabs { css }
import server/scenarios
import ./busy_cafe { BusyCafe }
import ./class_cafe { Class }
import ./dates { april, february, march }
import ./invitations
import ./learning
import ./main { play }
import ./people

test "people answer for themselves, and an organizer answers for anyone" with scenarios, test_tabs {
  play(() => {
    BusyCafe { olive, meg, tom, lia, .. } = BusyCafe()
    lia.client.send(Server.attendance.answer(march(13), lia.id, :coming))
    tom.client.send(Server.attendance.answer(april, tom.id, :coming))
    olive.client.open_tab("/sessions/{march(13)}").click("No from Priya Nair")

    tab = meg.client.open_tab("/sessions/{march(13)}")
    tab.click("Yes from Meg Osei")
    expect tab.texts(css("#menders .name"))
      == ["Meg Osei", "Noor Haddad", "Priya Nair", "Tom Rivera"]
    expect tab.texts(css("#menders small"))
      == ["Darning, Hems", "Hems", "Hems, Patching", "Patching, Zippers"]
    expect tab.texts(css("#menders .badge")) == ["No answer", "No", "No answer"]
    expect tab.texts(css("[aria-pressed=true]")) == ["Yes"]
    expect tab.texts(css(".tally")) == ["1 of 1 said yes", "1 of 4 said yes"]
    tab.click("Yes from Meg Osei")
    expect tab.texts(css("#menders .tally")) == ["0 of 4 said yes"]

    expect meg.refusal(Server.attendance.answer(march(13), tom.id, :coming))
      == "Only Tom Rivera or an organizer can do that."
    expect meg.refusal(Server.attendance.answer(february, meg.id, :coming))
      == "That session is over."
  })
}

test "answers go when their session is called off" with scenarios {
  play(() => {
    BusyCafe { olive, lia, .. } = BusyCafe()
    lia.client.send(Server.attendance.answer(april, lia.id, :coming))
    olive.client.send(Server.sessions.cancel(april))
    olive.plan(april)
    expect olive.client.send(Server.attendance.for_day(april)).learners.is_empty()
  })
}

test "a session that's over lists only the menders who answered, and offers no buttons"
    with scenarios {
  play(() => {
    Class { olive, meg, darning, .. } = Class()
    olive.vouch(olive.note("Max"), darning)
    meg.client.send(Server.attendance.answer(march(1), meg.id, :coming))
    scenarios.wait(24h)
    listed = olive.client.send(Server.attendance.for_day(march(1))).menders
    expect listed.map(guest => guest.name) == ["Meg"] and not listed[0].may_answer
  })
}

test "a mender who is invited to learn another skill is in both lists" with scenarios {
  play(() => {
    Class { olive, meg, .. } = Class()
    hems = olive.add_skill("Hems")
    meg.enroll(meg.id, hems)
    olive.client.send(Server.invitations.invite(march(2), meg.id, hems, even_without_seat: true))
    listed = olive.client.send(Server.attendance.for_day(march(2)))
    expect listed.menders[0].skills == ["Darning"] and listed.learners[0].skills == ["Hems"]
  })
}

test "a mender who says no and then goes away isn't listed as a learner" with scenarios {
  play(() => {
    Class { olive, meg, .. } = Class()
    meg.client.send(Server.attendance.answer(march(2), meg.id, :not_coming))
    meg.client.send(Server.people.set_away(meg.id, true))
    expect olive.client.send(Server.attendance.for_day(march(2))).learners.is_empty()
  })
}

test "a learner who qualifies later doesn't become a mender on an earlier sheet" with scenarios {
  play(() => {
    Class { olive, meg, lia, darning } = Class()
    lia.client.send(Server.attendance.answer(march(1), lia.id, :coming))
    scenarios.wait(24h)
    meg.teach(lia.id, darning, [february, march(1), march(2)])
    expect olive.client.send(Server.attendance.for_day(march(1))).menders.is_empty()
  })
}

type Role = mender | learner | learner_who_qualifies_later | mender_who_is_learning
type Afterward = stays | goes_away | puts_darning_aside

test "someone who has answered is listed once, as what they were at that session" with scenarios {
  play(() => {
    (role, afterward) = (each(Role.all), each(Afterward.all))
    Class { olive, meg, darning, .. } = Class()
    id = olive.note("Max")
    match role {
      :mender | :mender_who_is_learning => olive.vouch(id, darning)
      :learner | :learner_who_qualifies_later => olive.enroll(id, darning)
    }

    if role is :mender_who_is_learning { olive.enroll(id, olive.add_skill("Hems")) }
    olive.client.send(Server.attendance.answer(march(1), id, :coming))
    if role is :learner_who_qualifies_later or each(true, false) { scenarios.wait(24h) }
    if role is :learner_who_qualifies_later {
      meg.teach(id, darning, [february, march(1), march(2)])
    }

    match afterward {
      :stays => {}
      :goes_away => olive.client.send(Server.people.set_away(id, true))
      :puts_darning_aside => olive.client.send(Server.learning.put_aside(id, darning, true))
    }

    // Someone who has put their only craft aside, and is learning another, comes to learn.
    is_mender =
      role is :mender or (role is :mender_who_is_learning and afterward is not :puts_darning_aside)
    listed = olive.client.send(Server.attendance.for_day(march(1)))
    expect listed.menders.any(guest => guest.id == id) == is_mender
    expect listed.learners.any(guest => guest.id == id) == not is_mender
  })
}
