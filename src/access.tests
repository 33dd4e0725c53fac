import calls { Edit, Seen }
import server/access_test { Customer }
import server/scenarios { anonymous }
import server/two_worlds
import ./actors { Actor, member, moving, organizer }
import ./attendance
import ./cards
import ./class_cafe { Class }
import ./dates { december, february, january, march }
import ./erasing { Erasure }
import ./filling
import ./invitations
import ./learning
import ./main { play }
import ./people { Details }
import ./places
import ./seating
import ./sessions
import ./sheet
import ./sign_ins
import ./skills
import ./steps

// This fails if a learner can see or change what's another's, or use what's only for organizers. It
// finds each export by itself.
test "each route keeps learners apart" with scenarios {
  set_time_limit(5m)

  // The skills and the sessions are the whole café's.
  access_test.run(play_on_session_day, set_up_users, [
    :shared("/_calls/reset/*"),
    :shared_reply("/_calls/skills/list"),
    :shared_input("/_calls/learning/take_up", "skill_id"),
    :shared_input("/_calls/attendance/answer", "day"),
  ])
}

// The test above can't try a call that only works once as everyone, so this tries those too.
test "a mender or a learner can't do the organizer's work" with scenarios {
  play(() => {
    Class { olive, meg, lia, darning } = Class()
    hems = olive.add_skill("Hems")
    for caller in [copy meg, copy lia] {
      expect caller.plan(march(9)) fails e and e.kind is :forbidden
      expect caller.client.send(moving(march(2), march(9))) fails e and e.kind is :forbidden
      for call in [
        Server.erasing.erase(Seen.of(Erasure { id: lia.id, name: "Lia", step_count: 0 })),
        Server.filling.carry_out(march(2), Seen.of([])),
        Server.invitations.invite(march(2), lia.id, darning),
        Server.invitations.withdraw(march(2), lia.id, Seen.of(none)),
        Server.learning.vouch(lia.id, hems),
        Server.seating.seat(march(2), lia.id, meg.id),
        Server.sessions.cancel(march(2)),
        Server.skills.remove(hems),
      ] {
        expect caller.client.send(call) fails e and e.kind is :forbidden
      }
    }
  })
}

// This plays a scene twice, changing only the secret, and fails if any route then sends an outsider
// something different.
test "only organizers can tell what's in someone's contact details and note" with scenarios {
  set_time_limit(5m)
  two_worlds.run(play, worlds => {
    olive = organizer()
    (lia, blank) = (member(olive, "Lia"), Details { name: "Lia" })
    meg = member(olive, "Meg")
    olive.vouch(meg.id, olive.add_skill("Darning"))
    one = Details { name: "Lia", email: "one@example.com", phone: "111", note: "Keen" }
    other = Details { name: "Lia", email: "two@example.com", phone: "222", note: "Shy" }
    _ = worlds.secretly_either(
      owner: olive.client,
      outsiders: [lia.client, meg.client, anonymous()],
      () => olive.client.post_call(Server.people.update(lia.id, Edit.of(blank, one))),
      () => olive.client.post_call(Server.people.update(lia.id, Edit.of(blank, other))),
    )

    // These are the calls that two_worlds can't make up by itself.
    olive.plan(march(2))
    planned = olive.client.send(Server.sheet.for_day(march(2))).session.arrangements
    erasure = Erasure { id: lia.id, name: "Lia", step_count: 0 }
    for outsider in [lia.client, meg.client, anonymous()] {
      _ = outsider.post_call(Server.erasing.erase(Seen.of(erasure)))
      _ = outsider.post_call(Server.sessions.add(march(9), planned))
      _ = outsider.post_call(Server.sessions.update(march(2), Edit.of(planned, planned)))
    }
  })
}

// privacy.stet proves this of the exports that it lists. This also finds any that's added later.
test "a learner can't tell how others are getting on, who is invited, or who is coming"
    with scenarios {
  set_time_limit(5m)
  two_worlds.run(play, worlds => {
    Class { olive, meg, lia, darning } = Class()
    meg.teach(lia.id, darning, [january])
    olive.client.send(Server.invitations.invite(march(1), lia.id, darning))
    (bo, cy, hems) = (olive.note("Bo"), olive.note("Cy"), olive.add_skill("Hems"))
    _ = worlds.secretly(owner: olive.client, outsiders: [lia.client], () => {
      for id in [bo, cy] { olive.enroll(id, darning) }
      meg.teach(bo, darning, [december, january, february])
      olive.vouch(meg.id, hems)
      olive.client.send(Server.invitations.invite(march(1), cy, darning))
      olive.client.send(Server.attendance.answer(march(1), cy, :coming))
      meg.client.post_call(Server.attendance.answer(march(1), meg.id, :not_coming))
    })

    expect lia.client.send(Server.places.update(meg.id, Edit.of(2, 0))) fails e
      and e.kind is :not_found

    // A new id mustn't show how much has been saved before it.
    lia.enroll(lia.id, olive.add_skill("Zippers"))
    for id in [bo, cy, meg.id] {
      watching = steps.NewStep {
        person_id: id,
        skill_id: darning,
        stage: :watch,
        session: march(1),
      }

      for call in [
        Server.steps.record(watching, ""),
        Server.steps.take_back(id, darning, Seen.of([])),
        Server.learning.take_up(id, darning),
        Server.learning.remove(id, darning),
        Server.invitations.invite(march(1), id, darning),
        Server.erasing.erase(Seen.of(Erasure { id, name: "Bo", step_count: 3 })),
        Server.filling.carry_out(march(1), Seen.of([])),
        Server.sign_ins.withdraw(id),
        Server.sessions.set_time_zone("Asia/Tokyo"),
      ] {
        expect lia.refusal(call) != ""
      }
    }
  })
}

// Whatever isn't listed after `except` has to refuse a mender, so a route that's added later does
// too.
const closed_to_menders = """
  /_calls/* except /_calls/account/* /_calls/reset/* /_calls/session /_calls/sign_out /_calls/live
  /_calls/attendance/* /_calls/cards/* /_calls/coverage/* /_calls/home/* /_calls/sheet/*
  /_calls/steps/* /_calls/learning/take_up /_calls/learning/put_aside /_calls/learning/remove
  /_calls/people/list /_calls/people/profile /_calls/people/set_away /_calls/sessions/calendar
  /_calls/places/update /_calls/skills/list
  """

const closed_to_learners: List<Text> = [
  "/_calls/attendance/for_day", "/_calls/coverage/*", "/_calls/erasing/*", "/_calls/filling/*",
  "/_calls/invitations/*", "/_calls/learning/vouch", "/_calls/letters/*", "/_calls/people/add",
  "/_calls/people/list", "/_calls/people/update", "/_calls/places/*", "/_calls/seating/*",
  "/_calls/sessions/*", "/_calls/sheet/*", "/_calls/sign_ins/*", "/_calls/skills/add",
  "/_calls/skills/remove", "/_calls/skills/update", "/_calls/steps/*",
]

fn play_on_session_day(scene: fn()) {
  play(() => {
    organizer().plan(march(1))
    scene()
  })
}

// This is called for each of two learners, on one server.
fn set_up_users(name: Str) -> Customer {
  olive = organizer()
  (learner, mender) = (member(olive, name), member(olive, "mender-{name}"))
  (signed_out, leaver) = (member(olive, "old-{name}"), member(olive, "left-{name}"))
  expect signed_out.client.post("/_calls/sign_out", "").status() == 204
  olive.client.send(Server.sign_ins.set_role(leaver.id, :organizer))
  add_history(olive, learner, mender, tag: name.size)

  Customer {
    people: [learner.client],
    staff: [olive.client, mender.client],
    staff_only: closed_to_learners,
    refused: [(signed_out.client, "/_calls/account/me"), (mender.client, closed_to_menders)],
    leavers: [
      (leaver.client, olive.client.new_call(Server.sign_ins.set_disabled(leaver.id, true))),
    ],
  }
}

// Sends the calls that the access test can't make up by itself. `tag` keeps the names different.
fn add_history(olive: Actor, learner: Actor, mender: Actor, tag: Int) {
  (darning, zippers) = (olive.add_skill("Darning {tag}"), olive.add_skill("Zippers {tag}"))
  visitor = olive.note("Visitor {tag}", wants: [darning, zippers])
  olive.vouch(mender.id, darning)
  for skill_id in [darning, zippers] { learner.enroll(learner.id, skill_id) }
  learner.client.send(Server.attendance.answer(march(1), learner.id, :coming))

  for id in [learner.id, visitor] { mender.teach(id, darning, [march(1)]) }
  taken = olive.client.send(Server.cards.of_person(visitor))[0].steps
  olive.client.send(Server.steps.take_back(visitor, darning, Seen.of(taken)))
  plan = olive.client.send(Server.filling.plan(march(1)))
  olive.client.send(Server.filling.carry_out(march(1), Seen.of(plan)))
  olive.client.send(
    Server.invitations.invite(march(1), learner.id, zippers, even_without_seat: true)
  )
}
