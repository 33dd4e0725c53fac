import ./dates { march }

fn steps_on(days: [Int]) -> List<Step> {
  days.map(day => Step { session: march(day), mender_id: "meg" })
}

// A learner whom Meg has taught on these days of March.
pub fn taught_on(days: [Int]) -> Training { Training { since: march(1), steps: steps_on(days) } }

pub fn vouched() -> Training { Training { since: march(1), vouched_by: "olive" } }

test "a learner watches, helps and repairs alone, and only then counts" {
  way = [taught_on([]), taught_on([1]), taught_on([1, 2]), taught_on([1, 2, 3])]
  expect way.map(it => it.next_stage()) == [some(:watch), some(:help), some(:repair), none]
  expect way.map(it => it.covers(false)) == [false, false, false, true]
}

test "a mender doesn't count while they're away, or have put the skill aside" {
  expect vouched().covers(false) and not vouched().covers(true)
  expect not Training { ..vouched(), is_put_aside: true }.covers(false)
}

test "the next step has to be at a later session" {
  expect [4, 5, 6].map(day => taught_on([5]).is_ready_for(march(day))) == [false, false, true]
  expect not taught_on([1, 2, 3]).is_ready_for(march(9))
}

test "a new mender can teach from the session at which they repaired alone" {
  expect [4, 5, 6].map(day => taught_on([1, 2, 5]).could_teach_at(march(day)))
    == [false, true, true]
  expect not taught_on([1, 2]).could_teach_at(march(9))
}
