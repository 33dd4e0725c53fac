// Letters that the mail relay refuses. A scene's relay gives a code, and chooses its own words.
import calls { Edit, Seen }
import server/scenarios {
  Behavior, Checkpoint, checkpoint, kill, set_peer, set_peer_behavior, start, wait,
}
import ./cafe { february }
import ./invitations
import ./main { play }
import ./moving_cafe { afternoon, february_20, try_moving, usual }
import ./quiet_cafe { quiet_cafe }
import ./seating_cafe { SeatingCafe, emailed }
import ./sessions

fn answer_mail_to(login: Str, response: scenarios.PeerResponse) {
  set_peer_behavior("smtp", Behavior { response, path: "{login}@example.com" })
}

fn letters_to(login: Str, since: Checkpoint) -> List<Text> {
  since.outgoing_calls("MAIL {login}@example.com").map(letter => letter.body)
}

// Something that Olive does, with one person who is then written to, and what they're told.
table Act  | login: Str | words: Str {
  invite   | "lia"      | "We'd love to see you again. We meet on Saturday, February 13, at 10:30"
  new_time | "ann"      | "Our plans have changed. We meet on Saturday, February 13, at 14:00"
  move     | "ann"      | "planned for Saturday, February 13.\n\nWe meet on Saturday, February 20"
  withdraw | "ann"      | "we can't offer you practice on Saturday, February 13"
  call_off | "ann"      | "we can't offer you practice on Saturday, February 13"
}

fn perform(cafe: SeatingCafe, act: Act) {
  olive = cafe.olive.client
  match act {
    :invite => cafe.invite("Lia", "Darning")
    :new_time => _ = olive.send(Server.sessions.update(february, Edit.of(usual, afternoon)))
    :move => expect try_moving(cafe, february, february_20) == ""
    :withdraw => olive.send(Server.invitations.withdraw(february, cafe.id("Ann"), Seen.of(none)))
    :call_off => olive.send(Server.sessions.cancel(february))
  }
}

test "a letter about a move outlasts a full mailbox and a restart" with scenarios {
  play(() => {
    (cafe, since) = (quiet_cafe(), checkpoint())
    answer_mail_to("ann", :status(552))
    perform(cafe, :move)
    expect emailed(since) == "ben"

    wait(10m)
    answer_mail_to("ann", :ok)
    kill()
    start([])
    wait(24h)
    expect emailed(since) == "ann ben" and letters_to("ann", since)[0].contains(Act.move.words)
  })
}

test "letters outlast a relay that refuses all mail for a day" with scenarios {
  play(() => {
    (cafe, since) = (quiet_cafe(), checkpoint())
    (code, act, logins) = each(
      (550, Act.call_off, "ann ben"),
      (553, Act.new_time, "ann ben"),
      (553, Act.withdraw, "ann"),
      (553, Act.invite, "lia"),
    )

    set_peer("smtp", :status(code))
    perform(cafe, act)
    wait(24h)
    expect emailed(since) == ""

    set_peer("smtp", :ok)
    wait(47h)
    expect emailed(since) == logins
    expect since.outgoing_calls("MAIL").all(letter => letter.body.contains(act.words))
  })
}
