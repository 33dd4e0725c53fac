// What each letter says, which may have changed by the time that it's sent.
import test_tabs { css }
import time
import server/scenarios { checkpoint, kill, set_peer, start, wait }
import ./booked_cafe { booked_cafe }
import ./dates { afternoon, february, february_20, february_27, march, set_clock, usual }
import ./inbox { answer_mail_to, bring_mail_back, emailed, letters_to }
import ./learning
import ./main { play }
import ./quiet_cafe { quiet_cafe }
import ./sessions { Arrangements }

test "everyone who was emailed gets one letter, with both days, the time and the place"
    with scenarios {
  play(() => {
    (cafe, since) = (booked_cafe(), checkpoint())
    (day, arrangements, when) = each(
      (february_20, usual, "February 20, at 10:30"),
      (march(20), afternoon, "March 20, at 14:00"),
    )

    expect cafe.move(february, day, arrangements) == ""
    expect emailed(since) == "ann ben lia"
    for name in ["Ann", "Ben", "Lia"] {
      expect letters_to(name.lower_ascii(), since)[0] == """
        Hello {name},

        We've had to move the café that was planned for Saturday, February 13.

        We meet on Saturday, {when} (Reading room).

        Please reply to say whether you can come on the new day.
        """
    }

    kill()
    start([])
    expect emailed(since) == "ann ben lia"
  })
}

test "a letter about a session that has no place gives just the day and the time"
    with scenarios, test_tabs {
  play(() => {
    (cafe, since) = (quiet_cafe(), checkpoint())
    cafe.rearrange(Arrangements { ..usual, place: "" })
    expect emailed(since) == "ann ben" and cafe.deliveries() == ["Emailed", "Emailed"]
    for name in ["Ann", "Ben"] {
      expect letters_to(name.lower_ascii(), since)[0]
        == "Hello {name},\n\nOur plans have changed. We meet on Saturday, February 13, at 10:30."
    }
  })
}

// ## When events overtake a letter

test "an invitation isn't sent if its skill has left their page meanwhile"
    with scenarios, test_tabs {
  play(() => {
    (cafe, since) = (quiet_cafe(), checkpoint())
    set_peer("smtp", :down)
    cafe.invite("Lia", "Darning")
    cafe.olive.client.send(Server.learning.remove(cafe.lia.id, cafe.id("Darning")))
    set_peer("smtp", :ok)
    wait(1h)
    expect emailed(since) == "" and cafe.seats() == "Ann:Meg Ben:Tom"

    tab = cafe.olive.client.open_tab("/invitations")
    expect tab.texts(css("#invited .name")) == ["Ann", "Ben", "Lia"]
    expect tab.texts(css("#invited .person small")) == ["Darning", "Zippers", "No step to take now"]
    expect tab.texts(css(".delivery")) == ["Emailed", "Emailed", "Not emailed, so call 555 0102"]
  })
}

test "after the letter about a move is given up, a call-off names only the new day"
    with scenarios, test_tabs {
  play(() => {
    (cafe, since) = (quiet_cafe(), checkpoint())
    answer_mail_to("ann", :status(550))
    expect cafe.move(february, february_20) == ""
    wait(96h)
    answer_mail_to("ann", :ok)
    wait(12h)
    expect cafe.deliveries() == ["Not emailed, so call 555 0101", "Emailed"]

    tab = cafe.olive.client.open_tab("/sessions/{february_20}")
    tab.click("Call off")
    expect tab.is_visible("Everyone who is invited will be told by email.")
    expect tab.count(css("dialog li")) == 0
    tab.click("Call it off")
    wait(30s)
    expect letters_to("ann", since) == [
      "Hello Ann,\n\nWe're sorry, but we can't offer you practice on Saturday, February 20 after all.",
    ]
    expect since.outgoing_calls("MAIL ann@example.com")[0].header("Subject")
      == "Your practice on Saturday, February 20 is off"
  })
}

test "letters that wait through two moves go out for the last day" with scenarios {
  play(() => {
    (cafe, since) = (booked_cafe(), checkpoint())
    set_peer("smtp", :down)
    cafe.invite("Dev", "Zippers")
    wait(each(0s, 10s))  // The first try may be failing just as the session moves.
    expect cafe.move(february, february_20) == ""
    expect cafe.move(february_20, february_27) == ""
    if each(false, true) {
      kill()
      start([])
    }

    bring_mail_back()
    [invitation] = letters_to("dev", since) else panic("there should be one")
    expect invitation.contains("We'd love to see you again. We meet on Saturday, February 27,")
    for login in ["lia", "ann", "ben"] {
      letters = letters_to(login, since)
      expect letters.all(it => it.contains("We meet on Saturday, February 27,"))
      expect letters.count(it => it.contains("planned for Saturday, February 13.")) == 1
    }

    desk = cafe.desk(february_27)
    expect desk.invited.filter(it => it.is_emailed).map(it => it.name)
      == ["Ann", "Ben", "Dev", "Lia"]
  })
}

test "if there's no new day to come to by the time that the letter goes, the old one is off"
    with scenarios {
  play(() => {
    var cafe = booked_cafe()
    cafe.skip_to("2027-02-12T23:00:00Z")
    (olive, day, since) = (cafe.olive.client, time.Date { ..february, day: 12 }, checkpoint())
    set_peer("smtp", :down)
    expect cafe.move(february, day) == ""
    match each(0..3) {
      0 => cafe.withdraw("Lia", day)
      1 => olive.send(Server.sessions.cancel(day))
      else => set_clock("2027-02-13T01:00:00Z")
    }

    bring_mail_back()
    letters = letters_to("lia", since)
    expect letters.count(it => it.contains("can't offer you practice on Saturday, February 13"))
      == 1
    expect not letters.any(it => it.contains("We meet"))
  })
}

test "the letter still goes if the old day has passed" with scenarios {
  play(() => {
    var cafe = booked_cafe()
    cafe.skip_to("2027-02-13T23:00:00Z")
    since = checkpoint()
    set_peer("smtp", :down)
    expect cafe.move(february, february_20) == ""
    wait(2h)
    bring_mail_back()
    expect letters_to("lia", since).map(it => it.contains("We meet on Saturday, February 20"))
      == [true]
  })
}

test "a session that moves back before its letters go still asks again" with scenarios {
  play(() => {
    (cafe, since) = (booked_cafe(), checkpoint())
    set_peer("smtp", :down)
    expect cafe.move(february, february_20) == ""
    expect cafe.move(february_20, february) == ""
    bring_mail_back()
    [letter] = letters_to("lia", since) else panic("there should be one")
    expect letter.contains("We meet on Saturday, February 13")
      and letter.contains("whether you can come")
  })
}

// If it mentioned an invitation that she hadn't been sent, nothing would tell her of its
// withdrawal.
test "the letter mentions another session on the old day just if she's been asked to that one"
    with scenarios {
  play(() => {
    (cafe, since) = (booked_cafe(), checkpoint())
    is_asked_first = each(true, false)

    // Letters that wait out an outage go in any order, but each deferred one waits five minutes.
    set_peer("smtp", if is_asked_first { :down } else { :status(450) })
    expect cafe.move(february, february_20) == ""
    cafe.olive.plan(february)
    if is_asked_first {
      wait(30m)  // The first letter's next try is then some minutes off.
      set_peer("smtp", :ok)
    } else {
      wait(2m)
    }

    cafe.invite("Lia", "Darning")
    wait(1s)
    bring_mail_back()
    letters = letters_to("lia", since)
    expect letters.map(it => it.contains("We've had to move"))
      == [not is_asked_first, is_asked_first]
    expect letters.map(it => it.contains("invited to that one too")) == [false, is_asked_first]
  })
}
