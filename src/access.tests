import server/access_test { Customer }
import server/scenarios
import ./cafe { member, organizer }
import ./main { play }
import ./sign_ins

// This fails if a learner can see or change what's another's, or use what's only for organizers. It
// finds each export by itself.
test "each route keeps learners apart" with scenarios {
  set_time_limit(5m)
  access_test.run(play, set_up_users, [:shared("/_calls/reset/*")])
}

// This is called for each of two learners, on one server.
fn set_up_users(name: Str) -> Customer {
  olive = organizer()
  (learner, signed_out) = (member(olive, name), member(olive, "old-{name}"))
  expect signed_out.client.post("/_calls/sign_out", "").status() == 204
  leaver = member(olive, "left-{name}")
  olive.client.send(Server.sign_ins.set_role(leaver.id, :organizer))

  Customer {
    people: [learner.client],
    staff: [olive.client],
    staff_only: ["/_calls/people/*", "/_calls/sign_ins/*"],
    refused: [(signed_out.client, "/_calls/account/me")],
    leavers: [
      (leaver.client, olive.client.new_call(Server.sign_ins.set_disabled(leaver.id, true))),
    ],
  }
}
