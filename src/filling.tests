import tasks
import test_tabs { BrowserTab, css }
import server/scenarios { checkpoint, wait }
import ./dates { february, january, march }
import ./inbox { emailed }
import ./main { play }
import ./seating_cafe { seating_cafe }

fn plan_in(tab: BrowserTab) -> List<Text> { tab.texts(css(".placements .name")) }

test "Fill shows its plan, and then invites and seats just those" with scenarios, test_tabs {
  play(() => {
    cafe = seating_cafe()
    (tab, since) = (cafe.olive.client.open_tab("/invitations"), checkpoint())
    tab.click("Fill the places")
    expect plan_in(tab) == [
      "Lia with Meg, for Darning", "Ann with Meg, for Darning", "Ben with Priya, for Zippers",
      "Dev with Tom, for Zippers", "Joe with Priya, for Hems", "Eva with Tom, for Hems",
    ]
    expect cafe.seats() == "" and cafe.ranking().size == 8 and emailed(since) == ""

    tab.click("Confirm")
    expect cafe.seats() == "Ann:Meg Ben:Priya Dev:Tom Eva:Tom Joe:Priya Lia:Meg"
    expect tab.texts(css("#invited .person small"))
      == ["Darning", "Zippers", "Zippers", "Hems", "Hems", "Darning"]
    expect emailed(since) == "ann ben dev eva joe lia"
    expect cafe.ranking() == ["Finn Hems -"] and cafe.seats(march(13)) == ""

    tab.click("Fill the places")
    expect plan_in(tab).is_empty() and not tab.is_visible("Confirm")
    expect tab.is_visible("There's nothing to do: nobody is waiting for whom a mender is free.")
  })
}

test "someone with two skills is invited once, for their first row that has a place"
    with scenarios {
  play(() => {
    cafe = seating_cafe()
    cafe.set_places("Meg", 3)
    expect cafe.fill().map(it => "{it.person} {it.skill}").filter(it => it.starts_with("Joe"))
      == ["Joe Darning"]
    expect cafe.seats() == "Ann:Meg Ben:Priya Dev:Tom Eva:Priya Finn:Tom Joe:Meg Lia:Meg"
  })
}

test "if the plan would now differ, confirming does nothing and shows the new one"
    with scenarios, test_tabs {
  play(() => {
    cafe = seating_cafe()
    (tab, since) = (cafe.olive.client.open_tab("/invitations"), checkpoint())
    tab.click("Fill the places")
    cafe.answer("Tom", :not_coming)
    wait(5s)  // by when the screen behind the plan has caught up
    expect plan_in(tab).size == 6

    tab.click("Confirm")
    expect tab.is_visible("The plan has changed, so nothing was done. This is the new one.")
    expect plan_in(tab) == [
      "Lia with Meg, for Darning",
      "Ann with Meg, for Darning",
      "Ben with Priya, for Zippers",
      "Dev with Priya, for Zippers",
    ]
    expect cafe.seats() == "" and cafe.ranking().size == 8 and emailed(since) == ""

    is_confirmed = each(false, true)
    tab.click(if is_confirmed { "Confirm" } else { "Cancel" })
    expect plan_in(tab).is_empty()
      and emailed(since) == if is_confirmed { "ann ben dev lia" } else { "" }
  })
}

test "Fill seats those who need a mender first, in the ranking's order, and sends them no letter"
    with scenarios, test_tabs {
  play(() => {
    cafe = seating_cafe()
    cafe.set_places("Meg", 0)
    for name in ["Joe", "Ann", "Lia"] { cafe.invite(name, "Darning") }
    cafe.set_places("Meg", 2)
    expect cafe.in_need() == "Ann Joe Lia"
    wait(30s)

    (tab, since) = (cafe.olive.client.open_tab("/invitations"), checkpoint())
    tab.click("Fill the places")
    expect tab.texts(css(".placements .badge"))
      == ["Seat", "Seat"] + List.filled(4, Text("Invite and seat"))
    tab.click("Confirm")
    expect cafe.seats() == "Ann:Meg Ben:Priya Dev:Tom Eva:Priya Finn:Tom Lia:Meg"
    expect emailed(since) == "ben dev eva finn"
    expect cafe.in_need() == "Joe" and tab.texts(css("#invited .person small"))[5] == "Darning"
  })
}

test "someone who needs a mender gets the last place before anyone who ranks higher is invited"
    with scenarios {
  play(() => {
    cafe = seating_cafe()
    for name in ["Meg", "Priya", "Tom"] { cafe.set_places(name, 0) }
    cafe.invite("Finn", "Hems")
    cafe.set_places("Meg", 1)
    _ = cafe.fill()
    expect cafe.seats() == "Finn:Meg"
  })
}

test "a plan is carried out once, whoever else confirms it or invites at the same time"
    with scenarios {
  play(() => {
    cafe = seating_cafe()
    (olive, since) = (cafe.olive.client, checkpoint())
    confirming =
      Server.filling.carry_out(february, Seen.of(olive.send(Server.filling.plan(february))))
    sent = [
      copy confirming,
      confirming,
      Server.invitations.invite(february, cafe.id("Joe"), cafe.id("Darning")),
    ]
    simulate(only: [], () => {
      accepted = tasks.map_index(3, i => cafe.olive.refusal(sent[i]) == "")
      expect accepted.count(it => it) == 1
      expect emailed(since) == if accepted[2] { "joe" } else { "ann ben dev eva joe lia" }
    })
  })
}

test "a session that's over has no plan" with scenarios {
  play(() => {
    olive = seating_cafe().olive
    expect olive.client.send(Server.filling.plan(january)) fails e and e.kind is :invalid
    expect olive.refusal(Server.filling.carry_out(january, Seen.of([]))) == "That session is over."
  })
}
