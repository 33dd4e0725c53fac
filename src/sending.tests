// Letters that the mail relay can't take at first, and how they're tried again.
import calls { Seen }
import test_tabs
import server/scenarios { checkpoint, kill, set_peer, start, wait }
import ./busy_cafe { BusyCafe }
import ./cafe { Cafe }
import ./correspondence { Correspondence }
import ./dates { afternoon, april, february, february_20, march, usual }
import ./inbox { answer_mail_to, emailed, letters_to }
import ./invitations
import ./main { play }
import ./people { Details }
import ./quiet_cafe { quiet_cafe }
import ./sessions

test "a letter outlasts an outage and a restart, unless it's withdrawn meanwhile" with scenarios {
  play(() => {
    BusyCafe { olive, carla, darning, .. } = BusyCafe()
    set_peer("smtp", :down)
    for day in [march(13), april] {
      olive.client.send(Server.invitations.invite(day, carla, darning))
    }

    olive.client.send(Server.invitations.withdraw(april, carla, Seen.of(none)))
    kill()

    since = checkpoint()
    set_peer("smtp", :ok)
    start([])
    wait(15m)
    expect letters_to("carla", since).map(letter => letter.contains("March 13")) == [true]
  })
}

test "calling off an emailed invitation waits until a wrong mail setting is put right"
    with scenarios {
  play(() => {
    mail = Correspondence()
    mail.invite()
    wait(1m)
    start(["MAIL_FROM=mistyped"])
    mail.withdraw()
    wait(1m)
    start(["MAIL_FROM=app@example.com"])
    wait(30m)
    expect mail.heard() == ["Reading room", "off"]
  })
}

// ## Refusals
// A scene's relay gives a code, and chooses its own words.

// Something that Olive does, with one person who is then written to, and what they're told.
table Act  | login: Str | words: Str {
  invite   | "lia"      | "We'd love to see you again. We meet on Saturday, February 13, at 10:30"
  new_time | "ann"      | "Our plans have changed. We meet on Saturday, February 13, at 14:00"
  move     | "ann"      | "planned for Saturday, February 13.\n\nWe meet on Saturday, February 20"
  withdraw | "ann"      | "we can't offer you practice on Saturday, February 13"
  call_off | "ann"      | "we can't offer you practice on Saturday, February 13"
}

fn perform(cafe: Cafe, act: Act) {
  match act {
    :invite => cafe.invite("Lia", "Darning")
    :new_time => cafe.rearrange(afternoon)
    :move => expect cafe.move(february, february_20) == ""
    :withdraw => cafe.withdraw("Ann")
    :call_off => cafe.olive.client.send(Server.sessions.cancel(february))
  }
}

test "a letter about a move outlasts a full mailbox and a restart, and only then counts as emailed"
    with scenarios, test_tabs {
  play(() => {
    (cafe, since) = (quiet_cafe(), checkpoint())
    answer_mail_to("ann", :status(552))
    perform(cafe, :move)
    expect emailed(since) == "ben"
      and cafe.deliveries() == ["Not emailed, so call 555 0101", "Emailed"]

    wait(10m)
    answer_mail_to("ann", :ok)
    kill()
    start([])
    wait(24h)
    expect emailed(since) == "ann ben" and letters_to("ann", since)[0].contains(Act.move.words)
    expect cafe.deliveries() == ["Emailed", "Emailed"]
  })
}

test "letters outlast a relay that refuses all mail for a day" with scenarios {
  play(() => {
    (cafe, since) = (quiet_cafe(), checkpoint())
    (code, act, logins) = each(
      (550, Act.call_off, "ann ben"),
      (553, Act.new_time, "ann ben"),
      (553, Act.withdraw, "ann"),
      (553, Act.invite, "lia"),
    )

    set_peer("smtp", :status(code))
    perform(cafe, act)
    wait(24h)
    expect emailed(since) == ""

    set_peer("smtp", :ok)
    wait(47h)
    expect emailed(since) == logins
    expect since.outgoing_calls("MAIL").all(letter => letter.body.contains(act.words))
  })
}

type Code = Int where 400 <= it <= 599

// Those that relays most often refuse with, and some that Stet's mail library treats differently.
const usual_codes: List<Code> = [421, 450, 452, 530, 535, 550, 551, 552, 553, 554]

fn check_outlasts(code: Code, act: Act) {
  (cafe, since) = (quiet_cafe(), checkpoint())
  answer_mail_to(act.login, :status(code))
  perform(cafe, act)
  wait(71h)
  expect letters_to(act.login, since).is_empty()

  answer_mail_to(act.login, :ok)
  wait(1h)
  expect letters_to(act.login, since).map(letter => letter.contains(act.words)) == [true]
}

test "every kind of letter is tried for three days, for each of the usual refusals" with scenarios {
  set_time_limit(5m)
  play(() => check_outlasts(each(usual_codes), each(Act.all)))
}

test "a letter is tried for three days, whatever it's refused with" (code: Code, act: Act)
    with scenarios {
  set_time_limit(5m)
  play(() => check_outlasts(code, act))
}

test "while many people's letters are being refused, someone else's goes at once" with scenarios {
  set_time_limit(5m)
  play(() => {
    (cafe, code) = (quiet_cafe(), each(usual_codes))
    olive = cafe.olive.client
    for i in 0..20 {
      answer_mail_to("guest{i}", :status(code))
      details = Details { name: "Guest {i}", email: "guest{i}@example.com" }
      id = olive.send(Server.people.add(details, [cafe.id("Hems")]))
      olive.send(Server.invitations.invite(february, id, cafe.id("Hems"), even_without_seat: true))
    }

    for pause in [0s, 1m, 5m, 2h] {
      wait(pause)
      since = checkpoint()
      cafe.rearrange(if cafe.desk().session.arrangements == usual { afternoon } else { usual })
      wait(1s)
      expect since.outgoing_calls("MAIL").size == 2 and emailed(since) == "ann ben"
    }
  })
}
