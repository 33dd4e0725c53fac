import calls { Edit, Seen }
import test_tabs { css }
import server/scenarios { Checkpoint, checkpoint, kill, set_peer, start, wait }
import ./busy_cafe { BusyCafe }
import ./class_cafe { Class }
import ./dates { april, march, usual }
import ./inbox { letters_to }
import ./invitations
import ./main { play }
import ./sessions { Arrangements }

test "an invitation is emailed if there's an address, and the page says which were"
    with scenarios, test_tabs {
  play(() => {
    (tab, since) = (BusyCafe().olive.client.open_tab("/invitations"), checkpoint())
    tab.click("Invite Carla Weiss for Darning")
    tab.click("Invite Ben Okafor for Zippers")
    wait(30s)
    [letter] = letters_to("carla", since) else panic("there should be one")
    expect letter.contains("We meet on Saturday, March 13, at 10:30 (Reading room).")
    expect letter.contains("Your next step in Darning is to watch.")
      and not letter.contains("sweater")
    expect tab.texts(css(".delivery")) == ["Not emailed, so ask them yourself", "Emailed"]
  })
}

test "with no contact address, an invitation goes to the one that they sign in with"
    with scenarios {
  play(() => {
    BusyCafe { olive, lia, darning, .. } = BusyCafe()
    since = checkpoint()
    olive.client.send(Server.invitations.invite(april, lia.id, darning))
    wait(30s)
    expect letters_to("lia", since)[0].contains("is to repair alone.")
  })
}

test "someone who was emailed hears of a change, and that their practice is off" with scenarios {
  play(() => {
    BusyCafe { olive, carla, darning, .. } = BusyCafe()
    olive.client.send(Server.invitations.invite(april, carla, darning))
    wait(30s)

    since = checkpoint()
    for place in ["Reading room", "Garden"] {
      _ = olive.client.send(Server.sessions.update(april, Edit.of(usual, Arrangements {
        ..usual,
        place,
      })))
    }

    wait(30s)
    expect letters_to("carla", since).map(letter => letter.contains("(Garden)")) == [true]

    olive.client.send(
      each(Server.sessions.cancel(april), Server.invitations.withdraw(april, carla, Seen.of(none)))
    )
    wait(30s)
    expect letters_to("carla", since)[1]
      .contains("we can't offer you practice on Saturday, April 10")
  })
}

test "a letter outlasts an outage and a restart, unless it's withdrawn meanwhile" with scenarios {
  play(() => {
    BusyCafe { olive, carla, darning, .. } = BusyCafe()
    set_peer("smtp", :down)
    for day in [march(13), april] {
      olive.client.send(Server.invitations.invite(day, carla, darning))
    }

    olive.client.send(Server.invitations.withdraw(april, carla, Seen.of(none)))
    kill()

    since = checkpoint()
    set_peer("smtp", :ok)
    start([])
    wait(15m)
    expect letters_to("carla", since).map(letter => letter.contains("March 13")) == [true]
  })
}

test "an invitation that's withdrawn while its letter is on the way is followed by another"
    with scenarios {
  play(() => {
    BusyCafe { olive, carla, darning, .. } = BusyCafe()
    since = checkpoint()
    set_peer("smtp", :slow(3s))
    olive.client.send(Server.invitations.invite(april, carla, darning))
    wait(1s)
    olive.client.send(Server.invitations.withdraw(april, carla, Seen.of(none)))
    wait(30s)
    expect letters_to("carla", since).map(letter => letter.contains("We're sorry")) == [false, true]
  })
}

test "a letter that was queued before sessions could move follows its session too" {
  saved = `{"news":"invited","day":"2027-03-13","person_id":"carla","reply_to":"olive"}`
  var book = State {}
  for number, (from, to) in [(6, 7), (13, 20), (7, 13), (20, 27)] {
    book.moves.insert(number, state.Move { from: march(from), to: march(to) })
  }

  expect json.decode<Letter>(saved).current_day(book) == march(27)
}

// ## When the book changes while a letter is on its way

// Lia's invitation to tomorrow's session.
data Correspondence { class: Class, since: Checkpoint }

fn Correspondence.new() -> Correspondence {
  class = Class()
  Correspondence { class, since: checkpoint() }
}

fn Correspondence.desk(self) -> invitations.Desk {
  @class.olive.client.send(Server.invitations.desk(march(2))) else never
}

fn Correspondence.invite(self) {
  @class.olive.client.send(Server.invitations.invite(march(2), @class.lia.id, @class.darning))
}

fn Correspondence.withdraw(self) {
  @class.olive.client.send(Server.invitations.withdraw(march(2), @class.lia.id, Seen.of(none)))
}

fn Correspondence.move_to(self, place: Str) {
  was = @desk().session.arrangements
  moved = Edit.of(was, Arrangements { ..was, place })
  _ = @class.olive.client.send(Server.sessions.update(march(2), moved))
}

// Where each letter so far has told her to come, or "off".
fn Correspondence.heard(self) -> List<Text> {
  letters_to("lia", @since).map(letter => {
    if letter.contains("We're sorry") { return "off" }
    Text((letter.cut('(').1 else panic("it names a place")).cut(')').0)
  })
}

test "a session that moves while an invitation is on the way is followed by the new place"
    with scenarios {
  play(() => {
    mail = Correspondence()
    set_peer("smtp", :slow(3s))
    mail.invite()
    wait(1s)
    mail.move_to("Garden")
    wait(1m)
    expect mail.heard() == ["Reading room", "Garden"]
  })
}

test "an invitation that the relay took but never confirmed is still called off" with scenarios {
  play(() => {
    mail = Correspondence()
    set_peer("smtp", :drop)
    mail.invite()
    wait(200ms)
    set_peer("smtp", :ok)
    mail.withdraw()
    wait(15m)
    expect mail.heard() == ["Reading room", "off"]
  })
}

test "withdrawing, inviting and withdrawing during an outage still calls it off" with scenarios {
  play(() => {
    mail = Correspondence()
    mail.invite()
    wait(1m)
    set_peer("smtp", :down)
    mail.withdraw()
    mail.invite()
    wait(30m)
    mail.withdraw()
    set_peer("smtp", :ok)
    wait(30m)
    expect mail.heard() == ["Reading room", "off"]
  })
}

test "calling off an emailed invitation waits until a wrong mail setting is put right"
    with scenarios {
  play(() => {
    mail = Correspondence()
    mail.invite()
    wait(1m)
    start(["MAIL_FROM=mistyped"])
    mail.withdraw()
    wait(1m)
    start(["MAIL_FROM=app@example.com"])
    wait(30m)
    expect mail.heard() == ["Reading room", "off"]
  })
}

// Once the queue is empty, the last thing that Lia was told has to be true.
fn Correspondence.check_last_letter(self) {
  wait(30m)
  (desk, last) = (@desk(), @heard().last())
  if desk.invited.is_empty() {
    expect (last else "off") == "off"
  } else {
    expect last == desk.session.arrangements.place and desk.invited[0].is_emailed
  }
}

type Change = invite_or_withdraw | move | call_off_and_plan_again
type Trouble = nothing | slow_relay | lost_confirmation | outage | refusal | crash
data Turn { trouble: Trouble, change: Change, is_followed_at_once: Bool }
type Turns = List<Turn> where it.size <= 6

fn Correspondence.make(self, change: Change, new_place: Str) {
  match change {
    :invite_or_withdraw => if @desk().invited.is_empty() { @invite() } else { @withdraw() }
    :move => @move_to(new_place)
    :call_off_and_plan_again => {
      @class.olive.client.send(Server.sessions.cancel(march(2)))
      @class.olive.plan(march(2))
    }
  }
}

test "whatever organizers do, and whatever the relay does, a learner's last letter is true" (
  first_trouble: Trouble,
  turns: Turns,
) with scenarios {
  set_time_limit(5m)
  play(() => {
    mail = Correspondence()
    first = Turn { trouble: first_trouble, change: :invite_or_withdraw, is_followed_at_once: true }
    for i, turn in [first] + turns {
      response: scenarios.PeerResponse = match turn.trouble {
        :nothing => :ok
        :slow_relay | :crash => :slow(3s)
        :lost_confirmation => :drop
        :outage => :down
        :refusal => :status(550)
      }

      set_peer("smtp", response, optional: true)
      mail.make(turn.change, "Room {i}")
      wait(if turn.is_followed_at_once { 200ms } else { 20s })
      if turn.trouble is :crash {
        kill()
        start([])
      }
    }

    set_peer("smtp", :ok, optional: true)
    mail.check_last_letter()
  })
}

test "whatever fails, and however letters overlap, a learner's last letter is true" with scenarios {
  set_time_limit(5m)
  play(() => {
    mail = Correspondence()
    client = mail.class.olive.client
    was = mail.desk().session.arrangements
    simulate(() => {
      for call in [
        client.new_call(Server.invitations.invite(march(2), mail.class.lia.id, mail.class.darning)),
        client.new_call(
          Server.sessions.update(march(2), Edit.of(was, Arrangements { ..was, place: "Garden" }))
        ),
        client.new_call(Server.invitations.withdraw(march(2), mail.class.lia.id, Seen.of(none))),
      ] {
        _ = call.send()
        wait(200ms)
      }
    })

    mail.check_last_letter()
  })
}
