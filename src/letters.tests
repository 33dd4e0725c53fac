// Who is written to, and about which session. The other tests of letters are in wording, sending,
// heard and telling.tests, and expecting.tests tries all of it together.
import calls { Edit, Seen }
import test_tabs { css }
import server/scenarios { checkpoint, set_peer, wait }
import ./actors { signed_in }
import ./booked_cafe { booked_cafe }
import ./busy_cafe { BusyCafe }
import ./dates { afternoon, april, february, february_20, march, usual }
import ./inbox { bring_mail_back, emailed, letters_to }
import ./invitations
import ./main { play }
import ./quiet_cafe { quiet_cafe }
import ./sessions { Arrangements }
import ./sign_ins

test "an invitation is emailed if there's an address, and the page says which were"
    with scenarios, test_tabs {
  play(() => {
    (tab, since) = (BusyCafe().olive.client.open_tab("/invitations"), checkpoint())
    tab.click("Invite Carla Weiss for Darning")
    tab.click("Invite Ben Okafor for Zippers")
    wait(30s)
    [letter] = letters_to("carla", since) else panic("there should be one")
    expect letter.contains("We meet on Saturday, March 13, at 10:30 (Reading room).")
    expect letter.contains("Your next step in Darning is to watch.")
      and not letter.contains("sweater")
    expect tab.texts(css(".delivery")) == ["Not emailed, so ask them yourself", "Emailed"]
  })
}

test "with no contact address, an invitation goes to the one that they sign in with"
    with scenarios {
  play(() => {
    BusyCafe { olive, lia, darning, .. } = BusyCafe()
    since = checkpoint()
    olive.client.send(Server.invitations.invite(april, lia.id, darning))
    wait(30s)
    expect letters_to("lia", since)[0].contains("is to repair alone.")
  })
}

test "someone who was emailed hears of a change, and that their practice is off" with scenarios {
  play(() => {
    BusyCafe { olive, carla, darning, .. } = BusyCafe()
    olive.client.send(Server.invitations.invite(april, carla, darning))
    wait(30s)

    since = checkpoint()
    for place in ["Reading room", "Garden"] {
      _ = olive.client.send(Server.sessions.update(april, Edit.of(usual, Arrangements {
        ..usual,
        place,
      })))
    }

    wait(30s)
    expect letters_to("carla", since).map(letter => letter.contains("(Garden)")) == [true]

    olive.client.send(
      each(Server.sessions.cancel(april), Server.invitations.withdraw(april, carla, Seen.of(none)))
    )
    wait(30s)
    expect letters_to("carla", since)[1]
      .contains("we can't offer you practice on Saturday, April 10")
  })
}

test "a move emails nobody whose address was added after they were invited" with scenarios {
  play(() => {
    (cafe, since) = (booked_cafe(), checkpoint())
    cafe.olive.set_email(cafe.id("Joe"), "joe@example.com")
    expect cafe.move(february, february_20) == "" and emailed(since) == "ann ben lia"
  })
}

test "replies go to the organizer who invited them, or who made the change" with scenarios {
  play(() => {
    cafe = quiet_cafe()
    cafe.olive.client.send(Server.sign_ins.set_role(cafe.priya.id, :organizer))
    inviting = checkpoint()
    signed_in("priya").client
      .send(Server.invitations.invite(february, cafe.lia.id, cafe.id("Darning")))
    expect emailed(inviting) == "lia"
    expect inviting.outgoing_calls("MAIL")[0].header("Reply-To") == "priya@example.com"

    changing = checkpoint()
    cafe.rearrange(afternoon)
    expect emailed(changing) == "ann ben lia"
    for letter in changing.outgoing_calls("MAIL") {
      expect letter.header("Reply-To") == "olive@example.com"
    }
  })
}

// ## Following a session that moves

test "a waiting letter keeps to its own session when another takes the old day" with scenarios {
  play(() => {
    (cafe, since) = (booked_cafe(), checkpoint())
    set_peer("smtp", :down)
    cafe.invite("Dev", "Zippers")
    expect cafe.move(february, february_20) == ""
    cafe.olive.plan(february)
    cafe.invite("Dev", "Zippers")
    bring_mail_back()
    expect letters_to("dev", since).map(it => it.contains("February 20")).sorted() == [false, true]
  })
}

test "a letter that was queued before sessions could move follows its session too" {
  saved = `{"news":"invited","day":"2027-03-13","person_id":"carla","reply_to":"olive"}`
  var book = State {}
  for number, (from, to) in [(6, 7), (13, 20), (7, 13), (20, 27)] {
    book.moves.insert(number, state.Move { from: march(from), to: march(to) })
  }

  expect json.decode<Letter>(saved).current_day(book) == march(27)
}
