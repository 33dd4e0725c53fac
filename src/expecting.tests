// Reads a learner's letters as she would, and compares what she then expects with the book, and
// with what an organizer is shown.
import calls { Edit, Seen }
import time { Date }
import server/scenarios { Checkpoint, checkpoint, kill, set_peer, start, wait }
import ./actors { moving }
import ./class_cafe { Class }
import ./dates { afternoon, march, usual }
import ./home
import ./inbox { letters_to }
import ./invitations
import ./main { play }
import ./sessions { Arrangements }

// The day of March that follows these words in a letter.
fn day_after(words: Str, letter: Str) -> Date? {
  rest = try (try letter.cut_text(words).1).cut_text("March ").1
  march(try rest[..1].to_int())
}

// When and where Lia's letters have told her to come, on each day.
fn expected_by_lia(since: Checkpoint) -> List<(Date, Text)> {
  var diary = Map<Date, Text>()
  for letter in letters_to("lia", since) {
    if day_after("can't offer you practice on", letter) is some(day) { _ = diary.swap_remove(day) }
    if day_after("that was planned for", letter) is some(day) {
      if not letter.contains("invited to that one too") { _ = diary.swap_remove(day) }
    }

    if day_after("We meet on", letter) is some(day) {
      diary[day] = Text((letter.cut_text(", at ").1 else panic("it gives a time")).cut('.').0)
    }
  }

  diary.map((day, place) => (day, copy place)).sorted_by(it => it.0)
}

fn lias_invitations(class: Class) -> List<(Date, Text)> {
  plans = class.lia.client.send(Server.home.mine()).plans.filter(it => it.is_invited)
  plans.map(it => (it.session.day, in_words(it.session.arrangements)))
}

fn in_words(arrangements: Arrangements) -> Text {
  Arrangements { starts, place } = arrangements
  "{starts.hour}:{starts.minute.zero_pad(2)} ({place})"
}

// The sessions for which Olive is shown that Lia was emailed.
fn shown_as_emailed(class: Class) -> List<(Date, Text)> {
  lias_invitations(class).filter(
    it => class.olive.client.send(Server.invitations.desk(it.0))?.invited[0].is_emailed == true
  )
}

// Olive would have no reason to call her.
fn check_emailed_is_true(class: Class, since: Checkpoint) {
  for session in shown_as_emailed(class) { expect expected_by_lia(since).has(session) }
}

type Day = Int where 2 <= it <= 4

type Change =
  | invite_or_withdraw
  | new_place
  | other_time
  | move(to: Day, keeps_time_and_place: Bool)
  | call_off
  | call_off_and_ask_again

type Trouble = nothing | slow_relay | lost_confirmation | outage | refusal | crash
data Turn { trouble: Trouble, day: Day, change: Change, is_followed_at_once: Bool }
type Turns = List<Turn> where it.size <= 10

// Olive makes a change to the session on this day, or plans one and invites Lia if there's none.
fn make(class: Class, day: Date, change: Change, place: Str) {
  Class { olive, lia, darning, .. } = class
  planned = olive.client.send(Server.sessions.calendar()).sessions
  inviting = Server.invitations.invite(day, lia.id, darning)
  session = planned.first_where(it => it.day == day) else {
    olive.plan(day)
    olive.client.send(inviting)
    return
  }

  was = session.arrangements
  editing = Edit.of(was, Arrangements { ..usual, place })
  match change {
    :invite_or_withdraw => if lias_invitations(class).any(it => it.0 == day) {
      olive.client.send(Server.invitations.withdraw(day, lia.id, Seen.of(none)))
    } else {
      olive.client.send(inviting)
    }
    :new_place => _ = olive.client.send(Server.sessions.update(day, editing))
    :other_time => {
      starts = if was.starts == usual.starts { afternoon.starts } else { usual.starts }
      _ = olive.client.send(Server.sessions.update(day, Edit.of(was, Arrangements {
        ..was,
        starts,
      })))
    }
    :move(to, keeps_time_and_place) => if not planned.any(it => it.day == march(to)) {
      with_move = if keeps_time_and_place { Edit.of(was, was) } else { editing }
      _ = olive.client.send(Server.sessions.update(day, with_move, new_day: march(to)))
    }
    :call_off => olive.client.send(Server.sessions.cancel(day))
    :call_off_and_ask_again => {
      olive.client.send(Server.sessions.cancel(day))
      olive.client.send(Server.sessions.add(day, Arrangements { ..usual, place }))
      olive.client.send(inviting)
    }
  }
}

fn check_turns(turns: [Turn]) {
  (class, since) = (Class(), checkpoint())
  for i, turn in turns {
    response: scenarios.PeerResponse = match turn.trouble {
      :nothing => :ok
      :slow_relay | :crash => :slow(3s)
      :lost_confirmation => :drop
      :outage => :down
      :refusal => :status(550)
    }

    set_peer("smtp", response, optional: true)
    make(class, march(turn.day), turn.change, "Room {i}")
    check_emailed_is_true(class, since)
    if not turn.is_followed_at_once {
      wait(20s)
      check_emailed_is_true(class, since)
    }

    if turn.trouble is :crash {
      wait(200ms)
      kill()
      start([])
    }
  }

  set_peer("smtp", :ok, optional: true)
  wait(1h)
  expect expected_by_lia(since) == lias_invitations(class)
  expect shown_as_emailed(class) == lias_invitations(class)
}

test "however sessions move, and whatever the relay does, a learner ends up expecting just her own" (
  first_trouble: Trouble,
  turns: Turns,
) with scenarios {
  set_time_limit(5m)
  first = Turn {
    trouble: first_trouble,
    day: 2,
    change: :invite_or_withdraw,
    is_followed_at_once: false,
  }

  play(() => check_turns([first] + turns))
}

test "a letter that's on its way as the plans change doesn't count as emailed when it arrives"
    with scenarios {
  play(() => {
    (class, since) = (Class(), checkpoint())
    set_peer("smtp", :slow(3s))
    make(class, march(2), :invite_or_withdraw, "")
    wait(1s)
    change: Change = each(:new_place, :other_time, :move(3, true), :call_off_and_ask_again)
    make(class, march(2), change, "Garden")
    set_peer("smtp", :status(550))
    wait(1m)
    expect expected_by_lia(since) == [(march(2), "10:30 (Reading room)")]
    expect shown_as_emailed(class).is_empty()
  })
}

test "whatever fails, a move is whole or not at all, and the learner expects the right day"
    with scenarios {
  set_time_limit(5m)
  play(() => {
    (class, since) = (Class(), checkpoint())
    client = class.olive.client
    client.send(Server.invitations.invite(march(2), class.lia.id, class.darning))
    simulate(() => {
      for day in [2, 3] {
        _ = client.new_call(moving(march(day), march(day + 1))).send()
        wait(200ms)
      }
    })

    check_emailed_is_true(class, since)
    wait(30m)
    [(day, details)] = lias_invitations(class) else panic("she has one invitation")
    expect expected_by_lia(since) == [(day, details)]
      and shown_as_emailed(class) == [(day, details)]
    expect client.send(Server.invitations.desk(day))?.invited[0].mender_id == class.meg.id
  })
}
