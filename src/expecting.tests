// Drawn changes of plan, and drawn faults. Whatever they are, Lia's letters have to end up agreeing
// with the book, and with what an organizer is shown.
import calls { Edit, Seen }
import server/scenarios { kill, set_peer, start, wait }
import ./actors { moving }
import ./correspondence { Change, Correspondence, Day }
import ./dates { march }
import ./invitations
import ./main { play }
import ./sessions { Arrangements }

type Trouble = nothing | slow_relay | lost_confirmation | outage | refusal | crash
data Turn<C> { trouble: Trouble, change: C, is_followed_at_once: Bool }

// Has `make` carry out each turn's change while its trouble lasts, and gives it a new place to use.
// `moment` is the wait after a turn that's followed at once. The relay is well again at the end.
fn Correspondence.take_turns<C>(self, turns: [Turn<C>], moment: Duration, make: fn(C, Str)) {
  for i, turn in turns {
    response: scenarios.PeerResponse = match turn.trouble {
      :nothing => :ok
      :slow_relay | :crash => :slow(3s)
      :lost_confirmation => :drop
      :outage => :down
      :refusal => :status(550)
    }

    set_peer("smtp", response, optional: true)
    make(turn.change, "Room {i}")
    @check_emailed_is_true()
    if turn.is_followed_at_once {
      wait(moment)
    } else {
      wait(20s)
      @check_emailed_is_true()
    }

    if turn.trouble is :crash {
      wait(200ms)
      kill()
      start([])
    }
  }

  set_peer("smtp", :ok, optional: true)
}

// Olive would have no reason to call her.
fn Correspondence.check_emailed_is_true(self) {
  for session in @shown_as_emailed() { expect @diary().has(session) }
}

// ## One session, which keeps its day

// Once the queue is empty, the last thing that Lia was told has to be true.
fn Correspondence.check_last_letter(self) {
  wait(30m)
  (desk, last) = (@desk(), @heard().last())
  if desk.invited.is_empty() {
    expect (last else "off") == "off"
  } else {
    expect last == desk.session.arrangements.place and desk.invited[0].is_emailed
  }
}

type SameDayChange = invite_or_withdraw | new_place | call_off_and_plan_again
type SameDayTurns = List<Turn<SameDayChange>> where it.size <= 6

fn Correspondence.make_on_same_day(self, change: SameDayChange, place: Str) {
  match change {
    :invite_or_withdraw => if @desk().invited.is_empty() { @invite() } else { @withdraw() }
    :new_place => @set_place(place)
    :call_off_and_plan_again => {
      @class.olive.client.send(Server.sessions.cancel(march(2)))
      @class.olive.plan(march(2))
    }
  }
}

test "whatever organizers do, and whatever the relay does, a learner's last letter is true" (
  first_trouble: Trouble,
  turns: SameDayTurns,
) with scenarios {
  set_time_limit(5m)
  first: Turn<SameDayChange> = Turn {
    trouble: first_trouble,
    change: :invite_or_withdraw,
    is_followed_at_once: true,
  }

  play(() => {
    mail = Correspondence()
    mail.take_turns([first] + turns, 200ms, (change, place) => mail.make_on_same_day(change, place))
    mail.check_last_letter()
  })
}

test "whatever fails, and however letters overlap, a learner's last letter is true" with scenarios {
  set_time_limit(5m)
  play(() => {
    mail = Correspondence()
    client = mail.class.olive.client
    was = mail.desk().session.arrangements
    simulate(() => {
      for call in [
        client.new_call(Server.invitations.invite(march(2), mail.class.lia.id, mail.class.darning)),
        client.new_call(
          Server.sessions.update(march(2), Edit.of(was, Arrangements { ..was, place: "Garden" }))
        ),
        client.new_call(Server.invitations.withdraw(march(2), mail.class.lia.id, Seen.of(none))),
      ] {
        _ = call.send()
        wait(200ms)
      }
    })

    mail.check_last_letter()
  })
}

// ## Several sessions, which move

type Turns = List<Turn<(Day, Change)>> where it.size <= 10

test "however sessions move, and whatever the relay does, a learner ends up expecting just her own" (
  first_trouble: Trouble,
  turns: Turns,
) with scenarios {
  set_time_limit(5m)
  first: Turn<(Day, Change)> = Turn {
    trouble: first_trouble,
    change: (2, :invite_or_withdraw),
    is_followed_at_once: false,
  }

  play(() => {
    mail = Correspondence()
    mail.take_turns(
      [first] + turns,
      0s,
      ((day, change), place) => mail.make(march(day), change, place),
    )
    wait(1h)
    expect mail.diary() == mail.invitations()
    expect mail.shown_as_emailed() == mail.invitations()
  })
}

test "whatever fails, a move is whole or not at all, and the learner expects the right day"
    with scenarios {
  set_time_limit(5m)
  play(() => {
    mail = Correspondence()
    client = mail.class.olive.client
    client.send(Server.invitations.invite(march(2), mail.class.lia.id, mail.class.darning))
    simulate(() => {
      for day in [2, 3] {
        _ = client.new_call(moving(march(day), march(day + 1))).send()
        wait(200ms)
      }
    })

    mail.check_emailed_is_true()
    wait(30m)
    [(day, details)] = mail.invitations() else panic("she has one invitation")
    expect mail.diary() == [(day, details)] and mail.shown_as_emailed() == [(day, details)]
    expect client.send(Server.invitations.desk(day))?.invited[0].mender_id == mail.class.meg.id
  })
}
