import test_tabs { css }
import server/scenarios { checkpoint }
import ./account
import ./actors { member }
import ./class_cafe { Class }
import ./dates { january, march }
import ./inbox { emailed }
import ./invitations
import ./main { play }
import ./quiet_cafe { quiet_cafe }

test "erasing someone takes their steps, their invitation and their sign-in"
    with scenarios, test_tabs {
  play(() => {
    Class { olive, meg, lia, darning } = Class()
    meg.teach(lia.id, darning, [january])
    olive.client.send(Server.invitations.invite(march(1), lia.id, darning))

    tab = olive.client.open_tab("/people/{lia.id}")
    tab.click("Erase from the book")
    expect tab.has_text(css("dialog"), "1 recorded step")
    tab.click("Erase them")
    expect tab.texts(css("tbody .name")) == ["Meg", "Organizer"]
    expect olive.client.send(Server.invitations.desk(march(1)))?.invited.size == 0
    expect lia.client.send(Server.account.me()) fails e and e.kind is :signed_out
    expect member(olive, "Lia").id != lia.id
  })
}

test "nobody erases themselves, a mender whose name is on a step, or a step they haven't seen"
    with scenarios {
  play(() => {
    Class { olive, meg, lia, darning } = Class()
    meg.teach(lia.id, darning, [january])
    for (id, name, words) in [
      (olive.id, "Organizer", "You can't erase yourself."),
      (meg.id, "Meg", "Their name is on someone's steps"),
      (lia.id, "Lia", "changed since you saw it"),
    ] {
      expect olive.refusal(Server.erasing.erase(Seen.of(Erasure { id, name, step_count: 0 })))
        .contains(words)
    }

    expect olive.client.send(Server.erasing.preview(meg.id)) is none
  })
}

test "erasing an invited learner frees their place, and sends no letter" with scenarios {
  play(() => {
    (cafe, since) = (quiet_cafe(), checkpoint())
    erasure = cafe.olive.client.send(Server.erasing.preview(cafe.id("Ann"))) else never
    cafe.olive.client.send(Server.erasing.erase(Seen.of(erasure)))
    expect emailed(since) == "" and cafe.desk().invited.map(it => it.name) == ["Ben"]
    expect cafe.desk().menders.map(it => (it.name, it.places_left))
      == [("Meg", 2), ("Priya", 2), ("Tom", 1)]
  })
}
