import server/scenarios { anonymous, checkpoint }
import ./cafe { mailed_code, member, organizer }
import ./main { play }
import ./people
import ./reset

test "an organizer can promote, demote and disable another, but not themselves" with scenarios {
  play(() => {
    olive = organizer()
    ann = member(olive, "Ann")
    expect ann.client.send(Server.people.add(people.Details { name: "Bo" })) fails e
      and e.kind is :forbidden
    expect ann.client.send(Server.sign_ins.set_role(ann.id, :organizer)) fails e
      and e.kind is :forbidden

    olive.client.send(Server.sign_ins.set_role(ann.id, :organizer))
    expect ann.client.send(Server.sign_ins.set_disabled(ann.id, true)) fails e
      and e.kind is :forbidden
    ann.client.send(Server.sign_ins.set_role(olive.id, :member))
    expect olive.client.send(Server.people.list()) fails e and e.kind is :forbidden
    ann.client.send(Server.sign_ins.set_disabled(olive.id, true))
    expect olive.client.send(Server.people.list()) fails e and e.kind is :signed_out
  })
}

test "a person has one sign-in, and a sign-in has one person" with scenarios {
  play(() => {
    olive = organizer()
    (ann, bo) = (member(olive, "Ann"), olive.note("Bo"))
    expect olive.client.send(Server.sign_ins.give(ann.id, "other@example.com")) fails e
      and e.message == "Ann already has a sign-in."

    olive.client.send(Server.sign_ins.give(olive.note("Cy"), "cy@example.com"))
    for taken in ["ann@example.com", "CY@example.com"] {
      expect olive.client.send(Server.sign_ins.give(bo, taken)) fails e
        and e.message == "Someone else signs in with that address."
    }
  })
}

test "a link that's withdrawn stops working" with scenarios {
  play(() => {
    (olive, since) = (organizer(), checkpoint())
    bo = olive.note("Bo")
    olive.client.send(Server.sign_ins.give(bo, "bo@example.com"))
    code = mailed_code("bo", since)
    olive.client.send(Server.sign_ins.withdraw(bo))
    expect anonymous().send(Server.reset.set_password(code, "a-password")) fails _
    expect olive.client.send(Server.sign_ins.of_person(bo)) is none
  })
}
