import calls { Edit, Seen }
import test_tabs { css }
import server/scenarios { checkpoint, kill, set_peer, start, wait }
import ./busy_cafe { BusyCafe }
import ./correspondence { Change, Correspondence }
import ./dates { april, march, usual }
import ./inbox { letters_to }
import ./invitations
import ./main { play }
import ./sessions { Arrangements }

test "an invitation is emailed if there's an address, and the page says which were"
    with scenarios, test_tabs {
  play(() => {
    (tab, since) = (BusyCafe().olive.client.open_tab("/invitations"), checkpoint())
    tab.click("Invite Carla Weiss for Darning")
    tab.click("Invite Ben Okafor for Zippers")
    wait(30s)
    [letter] = letters_to("carla", since) else panic("there should be one")
    expect letter.contains("We meet on Saturday, March 13, at 10:30 (Reading room).")
    expect letter.contains("Your next step in Darning is to watch.")
      and not letter.contains("sweater")
    expect tab.texts(css(".delivery")) == ["Not emailed, so ask them yourself", "Emailed"]
  })
}

test "with no contact address, an invitation goes to the one that they sign in with"
    with scenarios {
  play(() => {
    BusyCafe { olive, lia, darning, .. } = BusyCafe()
    since = checkpoint()
    olive.client.send(Server.invitations.invite(april, lia.id, darning))
    wait(30s)
    expect letters_to("lia", since)[0].contains("is to repair alone.")
  })
}

test "someone who was emailed hears of a change, and that their practice is off" with scenarios {
  play(() => {
    BusyCafe { olive, carla, darning, .. } = BusyCafe()
    olive.client.send(Server.invitations.invite(april, carla, darning))
    wait(30s)

    since = checkpoint()
    for place in ["Reading room", "Garden"] {
      _ = olive.client.send(Server.sessions.update(april, Edit.of(usual, Arrangements {
        ..usual,
        place,
      })))
    }

    wait(30s)
    expect letters_to("carla", since).map(letter => letter.contains("(Garden)")) == [true]

    olive.client.send(
      each(Server.sessions.cancel(april), Server.invitations.withdraw(april, carla, Seen.of(none)))
    )
    wait(30s)
    expect letters_to("carla", since)[1]
      .contains("we can't offer you practice on Saturday, April 10")
  })
}

test "a letter outlasts an outage and a restart, unless it's withdrawn meanwhile" with scenarios {
  play(() => {
    BusyCafe { olive, carla, darning, .. } = BusyCafe()
    set_peer("smtp", :down)
    for day in [march(13), april] {
      olive.client.send(Server.invitations.invite(day, carla, darning))
    }

    olive.client.send(Server.invitations.withdraw(april, carla, Seen.of(none)))
    kill()

    since = checkpoint()
    set_peer("smtp", :ok)
    start([])
    wait(15m)
    expect letters_to("carla", since).map(letter => letter.contains("March 13")) == [true]
  })
}

test "an invitation that's withdrawn while its letter is on the way is followed by another"
    with scenarios {
  play(() => {
    BusyCafe { olive, carla, darning, .. } = BusyCafe()
    since = checkpoint()
    set_peer("smtp", :slow(3s))
    olive.client.send(Server.invitations.invite(april, carla, darning))
    wait(1s)
    olive.client.send(Server.invitations.withdraw(april, carla, Seen.of(none)))
    wait(30s)
    expect letters_to("carla", since).map(letter => letter.contains("We're sorry")) == [false, true]
  })
}

test "a letter that was queued before sessions could move follows its session too" {
  saved = `{"news":"invited","day":"2027-03-13","person_id":"carla","reply_to":"olive"}`
  var book = State {}
  for number, (from, to) in [(6, 7), (13, 20), (7, 13), (20, 27)] {
    book.moves.insert(number, state.Move { from: march(from), to: march(to) })
  }

  expect json.decode<Letter>(saved).current_day(book) == march(27)
}

test "an invitation that's on its way as the place changes is followed by the new place"
    with scenarios {
  play(() => {
    mail = Correspondence()
    set_peer("smtp", :slow(3s))
    mail.invite()
    wait(1s)
    mail.set_place("Garden")
    wait(1m)
    expect mail.heard() == ["Reading room", "Garden"]
  })
}

test "an invitation that the relay took but never confirmed is still called off" with scenarios {
  play(() => {
    mail = Correspondence()
    set_peer("smtp", :drop)
    mail.invite()
    wait(200ms)
    set_peer("smtp", :ok)
    mail.withdraw()
    wait(15m)
    expect mail.heard() == ["Reading room", "off"]
  })
}

test "withdrawing, inviting and withdrawing during an outage still calls it off" with scenarios {
  play(() => {
    mail = Correspondence()
    mail.invite()
    wait(1m)
    set_peer("smtp", :down)
    mail.withdraw()
    mail.invite()
    wait(30m)
    mail.withdraw()
    set_peer("smtp", :ok)
    wait(30m)
    expect mail.heard() == ["Reading room", "off"]
  })
}

test "calling off an emailed invitation waits until a wrong mail setting is put right"
    with scenarios {
  play(() => {
    mail = Correspondence()
    mail.invite()
    wait(1m)
    start(["MAIL_FROM=mistyped"])
    mail.withdraw()
    wait(1m)
    start(["MAIL_FROM=app@example.com"])
    wait(30m)
    expect mail.heard() == ["Reading room", "off"]
  })
}

test "a letter that's on its way as the plans change doesn't count as emailed when it arrives"
    with scenarios {
  play(() => {
    mail = Correspondence()
    set_peer("smtp", :slow(3s))
    mail.make(march(2), :invite_or_withdraw, "")
    wait(1s)
    change: Change = each(:new_place, :other_time, :move(3, true), :call_off_and_ask_again)
    mail.make(march(2), change, "Garden")
    set_peer("smtp", :status(550))
    wait(1m)
    expect mail.diary() == [(march(2), "10:30 (Reading room)")]
    expect mail.shown_as_emailed().is_empty()
  })
}
