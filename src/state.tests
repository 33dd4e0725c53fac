// These tests break each rule in rules.stet on purpose. The mutations never do, so nothing else
// would notice if a rule were weakened or removed.

// Olive is the organizer. Each person's account has the same id as they do.
fn sample_book() -> State {
  var book = State {}
  for id in ["olive", "meg", "zed", "lia"] {
    book.people.insert(id, Person { name: "Someone" })
    book.accounts.insert(id, id)
  }

  book
}

// Returns the name of the rule that `user_id` would break by this edit, or "" if there's none.
fn broken_by(user_id: Str, make_edit: fn(edit State)) -> Text {
  before = sample_book()
  role: Role = if user_id == "olive" { :organizer } else { :member }
  var after = copy before, tx = saved_state.fake_tx(user_id, Moment.epoch(), role.rank())
  make_edit(edit after)
  saved_state.run_rules(before, after, edit tx)
  if tx.broken_rule is some(rule) { "{rule.text()}" } else { "" }
}

test "only organizers keep the people and their sign-ins" {
  rule = "only organizers keep the people and their sign-ins"
  expect broken_by("olive", book => book.people.put("new", Person { name: "New" })) == ""
  expect broken_by("meg", book => book.people.put("new", Person { name: "New" })) == rule
  expect broken_by("meg", book => book.accounts.remove("lia")) == rule
}

test "a sign-in stays with its person" {
  expect broken_by("olive", book => book.accounts.remove("meg")) == ""
  broken = broken_by("olive", book => {
    book.accounts.remove("meg")
    book.accounts.put("olive", "meg")
  })

  expect broken == "a sign-in stays with its person"
}
