import calls { Edit }
import server/access_test { Customer }
import server/scenarios { anonymous }
import server/two_worlds
import ./cafe { member, organizer }
import ./main { play }
import ./people { Details }
import ./sign_ins
import ./training { march }

// This fails if a learner can see or change what's another's, or use what's only for organizers. It
// finds each export by itself.
test "each route keeps learners apart" with scenarios {
  set_time_limit(5m)
  access_test.run(play, set_up_users, [
    :shared("/_calls/reset/*"), :shared_reply("/_calls/skills/list"),
  ])
}

// This plays a scene twice, changing only the secret, and fails if any route then sends an outsider
// something different.
test "only organizers can tell what's in someone's contact details and note" with scenarios {
  set_time_limit(5m)
  two_worlds.run(play, worlds => {
    olive = organizer()
    (lia, blank) = (member(olive, "Lia"), Details { name: "Lia" })
    meg = member(olive, "Meg")
    olive.vouch(meg.id, olive.add_skill("Darning"))
    one = Details { name: "Lia", email: "one@example.com", phone: "111", note: "Keen" }
    other = Details { name: "Lia", email: "two@example.com", phone: "222", note: "Shy" }
    _ = worlds.secretly_either(
      owner: olive.client,
      outsiders: [lia.client, meg.client, anonymous()],
      () => olive.client.post_call(Server.people.update(lia.id, Edit.of(blank, one))),
      () => olive.client.post_call(Server.people.update(lia.id, Edit.of(blank, other))),
    )
  })
}

// This is called for each of two learners, on one server.
fn set_up_users(name: Str) -> Customer {
  olive = organizer()
  (learner, signed_out) = (member(olive, name), member(olive, "old-{name}"))
  expect signed_out.client.post("/_calls/sign_out", "").status() == 204
  leaver = member(olive, "left-{name}")
  olive.client.send(Server.sign_ins.set_role(leaver.id, :organizer))
  olive.plan(march(if name == access_test.names[0] { 1 } else { 2 }))
  (darning, zippers) =
    (olive.add_skill("Darning {name.size}"), olive.add_skill("Zippers {name.size}"))
  learner.enroll(learner.id, darning)
  _ = olive.note("visitor-{name}", wants: [darning, zippers])

  Customer {
    people: [learner.client],
    staff: [olive.client],
    staff_only: [
      "/_calls/people/add", "/_calls/people/list", "/_calls/people/update", "/_calls/sessions/*",
      "/_calls/sheet/*", "/_calls/skills/add", "/_calls/skills/update", "/_calls/skills/remove",
      "/_calls/learning/vouch", "/_calls/sign_ins/*",
    ],
    refused: [(signed_out.client, "/_calls/account/me")],
    leavers: [
      (leaver.client, olive.client.new_call(Server.sign_ins.set_disabled(leaver.id, true))),
    ],
  }
}
