import server/scenarios
import ./account
import ./actors { member, organizer }
import ./dates { january }
import ./main { play }
import ./people
import ./quiet_cafe { quiet_cafe }
import ./sign_ins
import ./skills

test "vouching makes someone a mender, who can see everyone but choose for nobody else"
    with scenarios {
  play(() => {
    olive = organizer()
    (meg, lia, darning) = (member(olive, "Meg"), olive.note("Lia"), olive.add_skill("Darning"))
    expect meg.client.send(Server.learning.vouch(meg.id, darning)) fails e and e.kind is :forbidden
    olive.vouch(meg.id, darning)
    expect meg.client.send(Server.account.me()).standing is :mender
    expect meg.client.send(Server.people.profile(lia)).details is none

    olive.enroll(lia, darning)
    for call in [
      Server.learning.take_up(lia, darning),
      Server.learning.put_aside(lia, darning, true),
      Server.learning.remove(lia, darning),
      Server.learning.remove(meg.id, darning),
      Server.people.set_away(lia, true),
    ] {
      expect meg.client.send(call) fails e and e.kind is :forbidden
    }

    olive.client.send(Server.learning.remove(meg.id, darning))
    expect meg.client.send(Server.people.profile(lia)) fails e and e.kind is :not_found
  })
}

test "wanting to learn makes nobody a mender, and a learner can't be vouched for" with scenarios {
  play(() => {
    olive = organizer()
    (lia, darning) = (member(olive, "Lia"), olive.add_skill("Darning"))
    lia.enroll(lia.id, darning)
    expect lia.client.send(Server.account.me()).standing is :learner
    expect lia.enroll(lia.id, darning) fails e and e.message == "Darning is already on Lia's page."
    expect olive.vouch(lia.id, darning) fails e
      and e.message == "Lia is learning Darning, so qualifies by the three steps."
  })
}

test "an organizer vouches for themselves only as a skill's first mender" with scenarios {
  play(() => {
    olive = organizer()
    (darning, zippers) = (olive.add_skill("Darning"), olive.add_skill("Zippers"))
    olive.vouch(olive.note("Meg"), darning)
    olive.vouch(olive.id, zippers)
    expect olive.vouch(olive.id, darning) fails e and e.kind is :forbidden
  })
}

test "a skill stays while it's on someone's page, and can't be taken up once it's gone"
    with scenarios {
  play(() => {
    olive = organizer()
    darning = olive.add_skill("Darning")
    lia = olive.note("Lia", wants: [darning, darning])
    expect olive.client.send(Server.skills.remove(darning)) fails e and e.kind is :invalid
    olive.client.send(Server.learning.remove(lia, darning))
    olive.client.send(Server.skills.remove(darning))
    expect olive.enroll(lia, darning) fails e and e.message == "That skill has been removed."
    expect olive.note("Bo", wants: [darning]) fails e
      and e.message == "That skill has been removed."
  })
}

test "a lone organizer can't take over a skill whose mender has left, but can vouch for another"
    with scenarios {
  play(() => {
    cafe = quiet_cafe()
    (olive, darning) = (cafe.olive, cafe.id("Darning"))
    olive.plan(january)
    cafe.meg.teach(cafe.lia.id, darning, [january])
    olive.client.send(Server.sign_ins.set_disabled(cafe.meg.id, true))
    expect cafe.in_need() == "Ann"

    expect olive.refusal(Server.learning.vouch(olive.id, darning))
      == "You can only vouch for yourself as a skill's first mender. Ask another organizer."
    expect olive.refusal(Server.learning.remove(cafe.meg.id, darning))
      == "Meg has taken or recorded steps in Darning. Put it aside instead."
    olive.vouch(cafe.tom.id, darning)
    expect cafe.in_need() == "Ann"
  })
}
