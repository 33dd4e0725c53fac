import tasks
import server/scenarios { wait }
import ./attendance
import ./cafe { Class, february }
import ./main { play }
import ./training { march }

test "someone is invited to a session once, even by several calls at the same time" with scenarios {
  play(() => {
    simulate(only: [], () => {
      Class { olive, lia, darning, .. } = Class()
      inviting = Server.invitations.invite(march(2), lia.id, darning)
      replies = tasks.map_index(4, _ => olive.client.post_call(inviting))
      expect replies.count(reply => reply.status() == 200) == 1
      expect olive.refusal(inviting) == "Lia is already invited to that session."
    })
  })
}

test "nobody is invited to a session that's over, or that's no use to them" with scenarios {
  play(() => {
    Class { olive, meg, lia, darning } = Class()
    expect olive.refusal(Server.invitations.invite(february, lia.id, darning))
      == "That session is over."
    expect olive.refusal(Server.invitations.invite(march(2), meg.id, darning))
      == "Meg has no step to take in Darning at that session."

    inviting = Server.invitations.invite(march(2), lia.id, darning)
    expect meg.client.send(inviting) fails e and e.kind is :forbidden
    lia.client.send(Server.attendance.answer(march(2), lia.id, :not_coming))
    expect olive.refusal(inviting) == "Lia can't come to that session."
    wait(48h)
    expect olive.client.send(Server.invitations.desk(march(2))) is none
  })
}

test "an invitation isn't withdrawn from someone who has just said yes, until that's been seen"
    with scenarios {
  play(() => {
    Class { olive, lia, darning, .. } = Class()
    olive.client.send(Server.invitations.invite(march(2), lia.id, darning))
    expect olive.client.send(Server.attendance.for_day(march(2))).learners[0].skills == ["Darning"]

    lia.client.send(Server.attendance.answer(march(2), lia.id, :coming))
    expect olive.client.send(Server.invitations.withdraw(march(2), lia.id, Seen.of(none))) fails e
      and e.code == "changed_elsewhere"
    olive.client.send(Server.invitations.withdraw(march(2), lia.id, Seen.of(some(Answer.coming))))
    expect olive.client.send(Server.attendance.for_day(march(2))).learners.is_empty()
  })
}

test "invitations go when their session is called off" with scenarios {
  play(() => {
    Class { olive, lia, darning, .. } = Class()
    olive.client.send(Server.invitations.invite(march(2), lia.id, darning))
    olive.client.send(Server.sessions.cancel(march(2)))
    olive.plan(march(2))
    expect olive.client.send(Server.invitations.desk(march(2)))?.invited.size == 0
  })
}
