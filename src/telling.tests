// What an organizer is told about who will get a letter, against the letters that then go.
import test_tabs { css }
import server/scenarios { checkpoint, wait }
import ./cafe { february }
import ./main { play }
import ./sign_ins
import ./small_cafe { SmallCafe }

// Lia and Ann have been emailed invitations to February 13, and then Lia's sign-in is turned off.
fn after_lia_has_left() -> SmallCafe {
  small = SmallCafe("2027-01-10T12:00:00Z")
  for id in [small.lia.id, small.ann] { small.invite(february, id) }
  wait(30s)
  small.olive.client.send(Server.sign_ins.set_disabled(small.lia.id, true))
  small
}

test "withdrawing an invitation promises an email only to someone who still has an address"
    with scenarios, test_tabs {
  play(() => {
    (tab, since) = (after_lia_has_left().olive.client.open_tab("/invitations"), checkpoint())
    tab.click("Withdraw Lia")
    expect tab.texts(css("dialog p"))
      == ["They won't get an email, so tell them yourself. Their number is 555 0100."]
    tab.click("Withdraw it")
    wait(30s)
    expect since.outgoing_calls("MAIL").is_empty()

    tab.click("Withdraw Ann")
    expect tab.texts(css("dialog p")) == ["They'll be told by email."]
    tab.click("Withdraw it")
    wait(30s)
    expect since.outgoing_calls("MAIL ann@example.com").size == 1
  })
}

test "changing a session or calling it off names those who will get no letter"
    with scenarios, test_tabs {
  play(() => {
    small = after_lia_has_left()
    small.invite(february, small.olive.note("Joe", wants: [small.darning]))
    (tab, since) = (small.olive.client.open_tab("/sessions/{february}"), checkpoint())
    is_moved = each(true, false)
    tab.click(if is_moved { "Change time or place" } else { "Call off" })
    expect tab.texts(css("dialog li")) == ["Joe", "Lia: 555 0100"]
    expect not tab.has_text(css("dialog"), "Ann")

    if is_moved { tab.type("Place", "Garden") }
    tab.click(if is_moved { "Save" } else { "Call it off" })
    wait(30s)
    expect since.outgoing_calls("MAIL").size == 1
    expect since.outgoing_calls("MAIL ann@example.com").size == 1
  })
}
