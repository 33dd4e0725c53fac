// Olive's letters to Lia, for the tests in which plans change while a letter is on its way. This
// reads them as Lia would, and shares no code with the server.
import calls { Edit, Seen }
import time { Date }
import server/scenarios { Checkpoint, checkpoint }
import ./class_cafe { Class }
import ./dates { afternoon, march, usual }
import ./home
import ./inbox { letters_to }
import ./invitations
import ./sessions { Arrangements }

pub data Correspondence { class: Class, since: Checkpoint }

pub fn Correspondence.new() -> Correspondence {
  class = Class()
  Correspondence { class, since: checkpoint() }
}

// ## Tomorrow's session, on March 2

pub fn Correspondence.desk(self) -> invitations.Desk {
  @class.olive.client.send(Server.invitations.desk(march(2))) else never
}

pub fn Correspondence.invite(self) {
  @class.olive.client.send(Server.invitations.invite(march(2), @class.lia.id, @class.darning))
}

pub fn Correspondence.withdraw(self) {
  @class.olive.client.send(Server.invitations.withdraw(march(2), @class.lia.id, Seen.of(none)))
}

pub fn Correspondence.set_place(self, place: Str) {
  was = @desk().session.arrangements
  change = Edit.of(was, Arrangements { ..was, place })
  _ = @class.olive.client.send(Server.sessions.update(march(2), change))
}

// Where each letter so far has told her to come, or "off".
pub fn Correspondence.heard(self) -> List<Text> {
  letters_to("lia", @since).map(letter => {
    if letter.contains("We're sorry") { return "off" }
    Text((letter.cut('(').1 else panic("it names a place")).cut(')').0)
  })
}

// ## Any session in the first days of March

// When and where Lia's letters have told her to come, on each day.
pub fn Correspondence.diary(self) -> List<(Date, Text)> {
  var diary = Map<Date, Text>()
  for letter in letters_to("lia", @since) {
    if day_after("can't offer you practice on", letter) is some(day) { _ = diary.swap_remove(day) }
    if day_after("that was planned for", letter) is some(day) {
      if not letter.contains("invited to that one too") { _ = diary.swap_remove(day) }
    }

    if day_after("We meet on", letter) is some(day) {
      diary[day] = Text((letter.cut_text(", at ").1 else panic("it gives a time")).cut('.').0)
    }
  }

  diary.map((day, place) => (day, copy place)).sorted_by(it => it.0)
}

// The day of March that follows these words in a letter.
fn day_after(words: Str, letter: Str) -> Date? {
  rest = try (try letter.cut_text(words).1).cut_text("March ").1
  march(try rest[..1].to_int())
}

// When and where her Home says that she's invited, on each day.
pub fn Correspondence.invitations(self) -> List<(Date, Text)> {
  plans = @class.lia.client.send(Server.home.mine()).plans.filter(it => it.is_invited)
  plans.map(it => (it.session.day, in_words(it.session.arrangements)))
}

fn in_words(arrangements: Arrangements) -> Text {
  Arrangements { starts, place } = arrangements
  "{starts.hour}:{starts.minute.zero_pad(2)} ({place})"
}

// The sessions for which Olive is shown that Lia was emailed.
pub fn Correspondence.shown_as_emailed(self) -> List<(Date, Text)> {
  @invitations().filter(
    it => @class.olive.client.send(Server.invitations.desk(it.0))?.invited[0].is_emailed == true
  )
}

pub type Day = Int where 2 <= it <= 4

pub type Change =
  | invite_or_withdraw
  | new_place
  | other_time
  | move(to: Day, keeps_time_and_place: Bool)
  | call_off
  | call_off_and_ask_again

// Olive makes a change to the session on this day, or plans one and invites Lia if there's none.
pub fn Correspondence.make(self, day: Date, change: Change, place: Str) {
  Class { olive, lia, darning, .. } = @class
  planned = olive.client.send(Server.sessions.calendar()).sessions
  inviting = Server.invitations.invite(day, lia.id, darning)
  session = planned.first_where(it => it.day == day) else {
    olive.plan(day)
    olive.client.send(inviting)
    return
  }

  was = session.arrangements
  editing = Edit.of(was, Arrangements { ..usual, place })
  match change {
    :invite_or_withdraw => if @invitations().any(it => it.0 == day) {
      olive.client.send(Server.invitations.withdraw(day, lia.id, Seen.of(none)))
    } else {
      olive.client.send(inviting)
    }
    :new_place => _ = olive.client.send(Server.sessions.update(day, editing))
    :other_time => {
      starts = if was.starts == usual.starts { afternoon.starts } else { usual.starts }
      _ = olive.client.send(Server.sessions.update(day, Edit.of(was, Arrangements {
        ..was,
        starts,
      })))
    }
    :move(to, keeps_time_and_place) => if not planned.any(it => it.day == march(to)) {
      with_move = if keeps_time_and_place { Edit.of(was, was) } else { editing }
      _ = olive.client.send(Server.sessions.update(day, with_move, new_day: march(to)))
    }
    :call_off => olive.client.send(Server.sessions.cancel(day))
    :call_off_and_ask_again => {
      olive.client.send(Server.sessions.cancel(day))
      olive.client.send(Server.sessions.add(day, Arrangements { ..usual, place }))
      olive.client.send(inviting)
    }
  }
}
