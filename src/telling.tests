// What an organizer is told about who will get a letter, against the letters that then go.
import test_tabs { BrowserTab, css }
import server/scenarios { checkpoint, move_clock, set_peer, wait }
import ./attendance
import ./cafe { Cafe }
import ./dates { february, january }
import ./inbox { answer_mail_to, emailed }
import ./letters
import ./main { play }
import ./quiet_cafe { quiet_cafe }
import ./sheet
import ./sign_ins
import ./small_cafe { SmallCafe }

// Lia and Ann have been emailed invitations to February 13, and then Lia's sign-in is turned off.
fn after_lia_has_left() -> SmallCafe {
  small = SmallCafe("2027-01-10T12:00:00Z")
  for id in [small.lia.id, small.ann] { small.invite(february, id) }
  wait(30s)
  small.olive.client.send(Server.sign_ins.set_disabled(small.lia.id, true))
  small
}

test "withdrawing an invitation promises an email only to someone who still has an address"
    with scenarios, test_tabs {
  play(() => {
    (tab, since) = (after_lia_has_left().olive.client.open_tab("/invitations"), checkpoint())
    tab.click("Withdraw Lia")
    expect tab.texts(css("dialog p"))
      == ["They won't get an email, so tell them yourself. Their number is 555 0100."]
    tab.click("Withdraw it")
    expect emailed(since) == ""

    tab.click("Withdraw Ann")
    expect tab.texts(css("dialog p")) == ["They'll be told by email."]
    tab.click("Withdraw it")
    expect emailed(since) == "ann"
  })
}

test "changing a session or calling it off names those who will get no letter"
    with scenarios, test_tabs {
  play(() => {
    small = after_lia_has_left()
    small.invite(february, small.olive.note("Joe", wants: [small.darning]))
    (tab, since) = (small.olive.client.open_tab("/sessions/{february}"), checkpoint())
    is_new_place = each(true, false)
    tab.click(if is_new_place { "Change day, time or place" } else { "Call off" })
    expect tab.texts(css("dialog li")) == ["Joe", "Lia: 555 0100"]
    expect not tab.has_text(css("dialog"), "Ann")

    if is_new_place { tab.type("Place", "Garden") }
    tab.click(if is_new_place { "Save" } else { "Call it off" })
    expect emailed(since) == "ann"
  })
}

test "a mender is sent nobody's number, on the sheet or by asking who gets a letter"
    with scenarios {
  play(() => {
    meg = after_lia_has_left().meg.client
    steps = meg.post_call(Server.sheet.for_day(february))
    guests = meg.post_call(Server.attendance.for_day(february))
    expect steps.status() == 200 and guests.contains("Lia")
    expect not steps.contains("555 0100") and not guests.contains("555 0100")
    expect meg.send(Server.letters.addressees(february)) fails e and e.kind is :forbidden
  })
}

test "a dialog that's open takes back its promise when another organizer blanks the address"
    with scenarios, test_tabs {
  play(() => {
    small = after_lia_has_left()
    tab = small.olive.client.open_tab("/invitations")
    tab.click("Withdraw Ann")
    small.olive.set_email(small.ann, "")
    wait(3s)
    expect tab.texts(css("dialog p")) == ["They won't get an email, so tell them yourself."]
    tab.click("Cancel")
    expect tab.count(css("dialog")) == 0 and tab.texts(css("#invited .name")) == ["Ann", "Lia"]
  })
}

test "a yes that arrives while the dialog is open stops the withdrawal, until it's been seen"
    with scenarios, test_tabs {
  play(() => {
    small = SmallCafe("2027-01-10T12:00:00Z")
    small.invite(february, small.lia.id)
    tab = small.olive.client.open_tab("/invitations")
    tab.click("Withdraw Lia")
    small.lia.client.send(Server.attendance.answer(february, small.lia.id, :coming))
    wait(3s)
    tab.click("Withdraw it")
    expect tab.texts(css("#invited .name")) == ["Lia"]
    tab.click("Withdraw Lia")
    tab.click("Withdraw it")
    expect tab.count(css("#invited .name")) == 0
  })
}

// ## Those who said yes without an invitation

table Change | button: Str                 | accept: Str {
  new_day    | "Change day, time or place" | "Save"
  new_time   | "Change day, time or place" | "Save"
  call_off   | "Call off"                  | "Call it off"
}

fn after_some_have_answered() -> Cafe {
  cafe = quiet_cafe()
  for it in [cafe.lia, cafe.meg] {
    it.client.send(Server.attendance.answer(february, it.id, :coming))
  }

  cafe.answer("Priya", :not_coming)
  cafe
}

fn begin(cafe: Cafe, change: Change) -> BrowserTab {
  tab = cafe.olive.client.open_tab("/sessions/{february}")
  tab.click(change.button)
  if change is :new_day { tab.type("Day", "2027-02-20") }
  if change is :new_time { tab.type("Starts at", "14:00") }
  tab
}

test "a learner or a mender who said yes without an invitation is named, and gets no letter"
    with scenarios, test_tabs {
  play(() => {
    (cafe, change, since) = (after_some_have_answered(), each(Change.all), checkpoint())
    tab = begin(cafe, change)
    expect tab.texts(css("dialog li")) == ["Lia: 555 0102", "Meg: 555 0110"]
    expect tab.is_visible("Everyone else who is invited will be told by email.")
    tab.click(change.accept)
    expect emailed(since) == "ann ben"
  })
}

test "someone who is invited and said yes is named only if they'll get no letter, and then once"
    with scenarios, test_tabs {
  play(() => {
    (cafe, is_relay_down) = (after_some_have_answered(), each(false, true))
    if is_relay_down { set_peer("smtp", :down) }
    cafe.invite("Lia", "Darning")
    wait(30s)
    expect begin(cafe, each(Change.all)).texts(css("dialog li"))
      == if is_relay_down { ["Lia: 555 0102", "Meg: 555 0110"] } else { ["Meg: 555 0110"] }
  })
}

test "no email is promised if nobody will get one" with scenarios, test_tabs {
  play(() => {
    cafe = after_some_have_answered()
    for name in ["Ann", "Ben"] { cafe.withdraw(name) }
    tab = begin(cafe, each(Change.all))
    expect tab.texts(css("dialog li")) == ["Lia: 555 0102", "Meg: 555 0110"]
    expect not tab.has_text(css("dialog"), "be told")
  })
}

test "a dialog that's open names someone who says yes meanwhile" with scenarios, test_tabs {
  play(() => {
    cafe = quiet_cafe()
    tab = begin(cafe, each(Change.all))
    expect tab.count(css("dialog li")) == 0
    cafe.lia.client.send(Server.attendance.answer(february, cafe.lia.id, :coming))
    wait(3s)
    expect tab.texts(css("dialog li")) == ["Lia: 555 0102"]
  })
}

test "someone who comes to need telling as the change is on its way stops it, and is then named"
    with scenarios, test_tabs {
  play(() => {
    (cafe, change, since) = (quiet_cafe(), each(Change.all), checkpoint())
    tab = begin(cafe, change)
    tab.set_network(:late_request(5s))
    tab.click(change.accept)
    tab.set_network(:ok)
    if each(true, false) {
      cafe.lia.client.send(Server.attendance.answer(february, cafe.lia.id, :coming))
    } else {
      answer_mail_to("lia", :status(552))
      cafe.invite("Lia", "Darning")
    }

    wait(6s)
    expect tab.texts(css("dialog li")) == ["Lia: 555 0102"]
    expect tab.screen().contains("There's someone else to tell") and emailed(since) == ""
    tab.click(change.accept)
    expect emailed(since) == "ann ben" and tab.count(css("dialog")) == 0
  })
}

// ## Any address, and any change

// What has become of a guest's addresses since they were invited.
type Address =
  | contact_kept
  | contact_blanked
  | contact_added_late
  | sign_in_kept
  | sign_in_turned_off
  | turned_off_but_contact_added
  | link_unused
  | link_withdrawn

type Delivery = confirmed | unconfirmed | still_waiting
type Action = withdraw | new_place | new_day | call_off | new_place_once_over | call_off_once_over

// Invites one guest to January 9, and then changes their addresses. This returns their name.
fn SmallCafe.invite_one(self, address: Address, delivery: Delivery) -> Text {
  (id, name) = match address {
    :contact_kept | :contact_blanked => (copy @ann, "Ann")
    :sign_in_kept | :sign_in_turned_off | :turned_off_but_contact_added => (copy @lia.id, "Lia")
    :contact_added_late | :link_unused | :link_withdrawn =>
      (@olive.note("Joe", wants: [@darning]), "Joe")
  }

  if address is :link_unused | :link_withdrawn {
    @olive.client.send(Server.sign_ins.give(id, "joe@example.com"))
    wait(30s)
  }

  response: scenarios.PeerResponse = match delivery {
    :confirmed => :ok
    :unconfirmed => :drop
    :still_waiting => :down
  }

  set_peer("smtp", response, optional: true)
  @invite(january, id)
  wait(200ms)
  if address is :sign_in_turned_off | :turned_off_but_contact_added {
    @olive.client.send(Server.sign_ins.set_disabled(id, true))
  }

  match address {
    :contact_blanked => @olive.set_email(id, "")
    :contact_added_late | :turned_off_but_contact_added => @olive.set_email(id, "new@example.com")
    :link_withdrawn => @olive.client.send(Server.sign_ins.withdraw(id))
    :contact_kept | :sign_in_kept | :sign_in_turned_off | :link_unused => {}
  }

  name
}

test "whatever has become of a guest's address, either a letter tells them or the organizer is asked to"
    with scenarios, test_tabs {
  set_time_limit(5m)
  play(() => {
    small = SmallCafe("2027-01-09T23:00:00Z")
    (address, delivery, action) = (each(Address.all), each(Delivery.all), each(Action.all))
    name = small.invite_one(address, delivery)
    if action is :new_place_once_over | :call_off_once_over { move_clock(2h) }
    (screen, button, accept) = match action {
      :withdraw => ("/invitations?day={january}", "Withdraw {name}", "Withdraw it")
      :new_place | :new_day | :new_place_once_over =>
        ("/sessions/{january}", "Change day, time or place", "Save")
      :call_off | :call_off_once_over => ("/sessions/{january}", "Call off", "Call it off")
    }

    (tab, since) = (small.olive.client.open_tab(screen), checkpoint())
    tab.click(button)
    is_promised = tab.has_text(css("dialog"), "be told")
    is_asked = tab.has_text(css("dialog"), name) and tab.has_text(css("dialog"), "yourself")
    if accept == "Save" { tab.type("Place", "Garden") }
    if action is :new_day { tab.type("Day", "2027-01-16") }
    tab.click(accept)
    tab.close()
    set_peer("smtp", :ok, optional: true)
    wait(15m)

    is_told = since.outgoing_calls("MAIL").any(letter => {
      if action is :new_day { return letter.body.contains("We've had to move") }
      letter.body.contains("We're sorry") or letter.body.contains("Our plans have changed")
    })

    expect is_promised == is_told and is_asked == not is_told
  })
}
