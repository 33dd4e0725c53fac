// The emails about an invitation, and where they go. Each is queued in the change that causes it,
// so none is lost in a crash. From there sending.stet sends it, in the words of wording.stet, and
// heard.stet keeps what its reader has been told.
part telling

import json { Json }
import smtp
import time { Date }
import server/jobs
import server/members { Members }
import server/saved_state { Tx }
import ./state { Move, State }

pub type News = invited | changed | withdrawn | moved

// Replies go to the account `reply_to`, which is the organizer who made the change. `day` is the
// one that the session had just before that change, and any move that it has made since then is
// numbered `next_move_when_queued` or higher.
pub data Letter {
  news: News,
  day: Date,
  person_id: Text,
  reply_to: Text,
  next_move_when_queued: Int = 0,
}

pub Letter is Json {
  is_saved = true
  next_move_when_queued as "earlier_moves"
}

// The moves that its session has made since it was queued, with their numbers.
pub fn Letter.later_moves(self, db: State) -> List<(Int, Move)> {
  db.moves_of(@day, @next_move_when_queued)
}

pub fn Letter.current_day(self, db: State) -> Date { @later_moves(db).last()?.1.to else @day }

// The number of the move that this is about. Its letters are queued just before a move is entered
// in the book, so that was the next one.
pub fn Letter.own_move(self) -> Int? {
  if @news is :moved { @next_move_when_queued } else { none }
}

pub data Letters {}

pub Letters is jobs.Queue {
  name = "letters"
  Value = Letter
}

pub fn queue(db: State, edit tx: Tx, news: News, day: Date, person_id: Str) {
  letter = Letter {
    news,
    day,
    person_id,
    reply_to: tx.user_id,
    next_move_when_queued: db.next_move(),
  }

  Letters {}.add(edit tx, person_id, letter)
}

// Writes to everyone who may have been emailed an invitation to this session.
pub fn queue_for_guests(db: State, edit tx: Tx, news: News, day: Date) {
  for row in db.invitations.all().under(day) {
    if row.value().is_owed_news() { queue(db, edit tx, news, day, row.key().1) }
  }
}

// Someone who has no contact address is written to at the one that they sign in with.
pub fn recipient_of(
  db: State,
  sign_ins: Members,
  person_id: Str,
  contact_address: Str,
) -> smtp.Mailbox? {
  if mailbox(contact_address) is some(found) { return found }
  account_mailbox(sign_ins, try db.account_of(person_id))
}

pub fn account_mailbox(sign_ins: Members, account_id: Str) -> smtp.Mailbox? {
  member = try sign_ins.get(account_id)
  if member.disabled { none } else { mailbox(member.name) }
}

fn mailbox(address: Str) -> smtp.Mailbox? {
  smtp.Mailbox { name: "", address: try smtp.Address.parse_international(address) }
}
