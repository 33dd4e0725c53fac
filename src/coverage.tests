import test_tabs { css }
import server/scenarios { becomes_true }
import ./actors { organizer }
import ./busy_cafe { BusyCafe }
import ./dates { february }
import ./main { play }
import ./steps { NewStep }

test "the thinnest skills come first, and count no learners and nobody on a break"
    with scenarios, test_tabs {
  play(() => {
    tab = BusyCafe().meg.client.open_tab("/skills")
    expect tab.texts(css(".skill h2")) == ["Leatherwork", "Darning", "Zippers", "Patching", "Hems"]
    expect tab.texts(css(".hold")) == [
      "Nobody covers this",
      "Rests on one mender",
      "Rests on one mender",
      "Shared by 2 menders",
      "Shared by 3 menders",
    ]
    expect tab.texts(css(".skill:nth-child(5) .mender .name"))
      == ["Meg Osei", "Noor Haddad", "Priya Nair"]
    expect tab.texts(css(".skill:nth-child(2) .learner .name")) == ["Lia Chen", "Carla Weiss"]
    expect tab.texts(css(".skill:nth-child(2) .learner small"))
      == ["Next: repair alone", "Next: watch"]
    expect tab.texts(css(".skill:nth-child(3) .resting"))
      == ["Taking a break: Finn Walsh and Priya Nair"]
    expect not tab.is_visible("Add a skill") and not tab.is_visible("Edit Hems")

    // Lia's thread is longer than Carla's, since she's two steps further on.
    expect [1, 2].map(
      n => tab.attribute(css(".skill:nth-child(2) circle:nth-of-type({n})"), "cy") else ""
    ) == ["48", "20"]

    places = [1, 2, 3, 4, 5]
    expect places.map(n => tab.count(css(".skill:nth-child({n}) .thread"))) == [0, 1, 1, 2, 3]
    expect places.map(n => tab.count(css(".skill:nth-child({n}) .loose-thread"))) == [1, 2, 1, 1, 1]
    expect places.map(n => tab.count(css(".skill:nth-child({n}) .stud.done"))) == [0, 2, 1, 2, 0]
  })
}

test "an open screen counts a learner as soon as their last step is recorded"
    with scenarios, test_tabs {
  play(() => {
    BusyCafe { olive, meg, lia, darning, .. } = BusyCafe()
    tab = olive.client.open_tab("/skills")
    last = NewStep { person_id: lia.id, skill_id: darning, stage: :repair, session: february }
    meg.client.send(Server.steps.record(last, ""))
    expect becomes_true(15s, () => tab.texts(css(".skill h2"))[1] == "Zippers")
    expect tab.texts(css(".skill:nth-child(3) .mender .name")) == ["Lia Chen", "Meg Osei"]
  })
}

test "an organizer adds a skill, but not twice, and renames and removes it"
    with scenarios, test_tabs {
  play(() => {
    olive = organizer()
    _ = olive.add_skill("Darning")
    tab = olive.client.open_tab("/skills")
    tab.click("Add a skill")
    tab.type("Name", " darning")
    tab.click("Add the skill")
    expect tab.is_visible("There's already a skill with that name.")
    tab.type("Name", "Zips")
    tab.click("Add the skill")

    tab.click("Edit Zips")
    tab.type("Name", "Zippers")
    tab.click("Save")
    tab.click("Edit Zippers")
    tab.click("Remove the skill")
    expect tab.texts(css(".skill h2")) == ["Darning"]
  })
}
