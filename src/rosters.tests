import test_tabs { css }
import server/scenarios { checkpoint, wait }
import ./attendance
import ./dates { february, march }
import ./home
import ./inbox { emailed }
import ./learning
import ./main { play }
import ./people
import ./seating_cafe { seating_cafe }
import ./steps { NewStep }

type Absence = says_no | goes_away | puts_hems_aside

test "those who lose their mender need one until they're seated again, though she comes back"
    with scenarios, test_tabs {
  play(() => {
    cafe = seating_cafe()
    _ = cafe.fill()
    wait(30s)
    (priya, absence, since) = (cafe.priya, each(Absence.all), checkpoint())
    names: List<Text> = if absence is :puts_hems_aside { ["Joe"] } else { ["Ben", "Joe"] }
    for is_absent in [true, false] {
      priya.client.send(match absence {
        :says_no => Server.attendance.answer(
          february,
          priya.id,
          if is_absent { :not_coming } else { :coming },
        )
        :goes_away => Server.people.set_away(priya.id, is_absent)
        :puts_hems_aside => Server.learning.put_aside(priya.id, cafe.id("Hems"), is_absent)
      })

      tab = cafe.olive.client.open_tab("/")
      expect tab.texts(css("#in-need h3")) == ["Saturday, February 13, 2027"]
      expect tab.texts(css("#in-need .name")) == names
      tab.click("Find them one")
      expect tab.texts(css("#invited li:has(.seat.warning) .name")) == names
      tab.close()
    }

    expect cafe.fill().map(it => "{it.person}:{it.mender}") == names.map(it => "{it}:Priya")
    expect cafe.ranking() == ["Finn Hems -"] and emailed(since) == ""
    expect cafe.olive.client.open_tab("/").count(css("#in-need")) == 0
  })
}

test "a learner who says yes after all is accepted, and can't tell that she has no seat"
    with scenarios, test_tabs {
  play(() => {
    cafe = seating_cafe()
    lia = cafe.lia
    _ = cafe.fill()
    lia.client.send(Server.attendance.answer(february, lia.id, :coming))
    with_seat = lia.client.post_call(Server.home.mine()).body
    screen = lia.client.open_tab("/").screen()

    lia.client.send(Server.attendance.answer(february, lia.id, :not_coming))
    expect cafe.in_need() == "" and cafe.ranking() == ["Finn Hems Meg"]
    cafe.invite("Finn", "Hems")
    lia.client.send(Server.attendance.answer(february, lia.id, :coming))
    expect cafe.in_need() == "Lia"
    expect with_seat.contains("Darning")
      and lia.client.post_call(Server.home.mine()).body == with_seat
    expect lia.client.open_tab("/").screen() == screen
  })
}

test "a mender's Home lists those seated with them, until the session is over or they've finished"
    with scenarios, test_tabs {
  play(() => {
    var cafe = seating_cafe()
    for day in [march(13), february] { cafe.invite("Lia", "Darning", day) }
    cafe.invite("Ben", "Zippers")
    tab = cafe.meg.client.open_tab("/")
    expect tab.texts(css("#seated h3"))
      == ["Saturday, February 13, 2027", "Saturday, March 13, 2027"]
    expect tab.texts(css("#seated .name")) == ["Lia", "Lia"]
    expect tab.texts(css("#seated small")) == ["Darning", "Darning"]
    expect tab.texts(css("#seated .badge")) == ["Next: repair alone", "Next: repair alone"]
    tab.visit("/sessions/{february}")
    expect tab.texts(css("#learners .person small")) == ["Zippers, with Priya", "Darning, with Meg"]
    tab.close()
    expect cafe.tom.client.send(Server.home.mine()).for_menders?.seated.size == 0

    cafe.skip_to("2027-02-13T12:00:00Z")
    helped = NewStep {
      person_id: cafe.id("Ben"),
      skill_id: cafe.id("Zippers"),
      stage: :help,
      session: february,
    }

    repaired = NewStep {
      person_id: cafe.lia.id,
      skill_id: cafe.id("Darning"),
      stage: :repair,
      session: february,
    }

    cafe.tom.client.send(Server.steps.record(helped, ""))
    cafe.meg.client.send(Server.steps.record(repaired, ""))
    expect cafe.seats() == "Ben:Priya Lia:Meg" and cafe.seats(march(13)) == ""
    expect cafe.in_need() == "" and cafe.in_need(march(13)) == ""
    expect cafe.meg.client.send(Server.home.mine()).for_menders?.seated.map(it => it.day)
      == [february]

    cafe.skip_to("2027-02-14T00:00:00Z")
    later = cafe.meg.client.open_tab("/")
    expect later.count(css("#seated")) == 0
    later.visit("/sessions/{february}")
    expect later.texts(css("#recorded small"))
      == ["Zippers: helped, with Tom", "Darning: repaired alone, with Meg"]
    expect later.texts(css("#learners .person small")) == ["Zippers", "Darning"]
    cafe.set_places("Meg", 0)
  })
}
