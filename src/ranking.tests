import ./dates { march }
import ./state { Person }
import ./training { Training, taught_on, vouched }

fn entry_for(person_id: Str, skill: Str, training: Training, is_away: Bool = false) -> Entry {
  Entry { person_id, person: Person { name: "Someone", is_away }, skill_id: skill, skill, training }
}

fn ranked(all: [Entry], settled: [Text] = []) -> Text {
  rank(all, march(20), Set.of(settled)).map(it => "{it.entry.person_id}:{it.menders}").join(" ")
}

test "a thin skill's beginner comes before a well-covered skill's nearly finished learner" {
  all = [
    entry_for("meg", "hems", vouched()),
    entry_for("noor", "hems", taught_on([1, 2, 3])),
    entry_for("dev", "hems", taught_on([1, 2])),
    entry_for("meg", "darning", vouched()),
    entry_for("carla", "darning", taught_on([])),
    entry_for("ingrid", "leather", vouched(), is_away: true),
    entry_for("elsa", "leather", taught_on([])),
  ]
  expect ranked(all) == "elsa:0 carla:1 dev:2" and ranked(all.reversed()) == ranked(all)
}

test "a tie goes to whoever has more steps, and then to whoever has waited longest" {
  all = [
    entry_for("new", "hems", Training { since: march(9) }),
    entry_for("old", "hems", Training { since: march(2) }),
    entry_for("recent", "hems", taught_on([8])),
    entry_for("lapsed", "hems", taught_on([3])),
    entry_for("nearly", "hems", taught_on([8, 9])),
  ]
  expect ranked(all) == "nearly:0 lapsed:0 recent:0 old:0 new:0"
}

test "nobody is ranked who couldn't take a step at that session, or needn't be asked" {
  all = [
    entry_for("away", "hems", taught_on([]), is_away: true),
    entry_for("aside", "hems", Training { since: march(1), is_put_aside: true }),
    entry_for("there", "hems", taught_on([20])),
    entry_for("asked", "hems", taught_on([])),
  ]
  expect ranked(all, settled: ["asked"]) == "" and ranked([]) == ""
}
