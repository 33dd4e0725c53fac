// The lists of invited learners that Home shows, session by session.
import time { Date }
import ./access
import ./access { Viewer }
import ./cards { Card }
import ./entries { Entry }
import ./seating
import ./sessions
import ./state { State, TrainingKey }

// Each card is for the skill that its learner was invited for. They're in the order of the names.
pub data Roster { key day: Date, cards: List<Card> }

pub type Listed = in_need | seated_with(mender_id: Text)

spec fn belongs(db: State, listed: Listed, day: Date, key: TrainingKey) -> Bool {
  db.trainings.row(key) is not none
    and db.invitations.row((day, key.0))?.skill_id == key.1
    and match listed {
      :in_need => seating.is_in_need(db, day, key.0)
      :seated_with(id) => db.seats.row((day, key.0))?.mender_id == id
    }
}

spec fn Roster.is_true_to(self, db: State, listed: Listed) -> Bool {
  @cards.all_distinct(card => (card.person_id, card.skill_id))
    and (every card in @cards {
      card.is_true_to(db) and belongs(db, listed, @day, (card.person_id, card.skill_id))
    })
    and every key: TrainingKey {
      not belongs(db, listed, @day, key)
        or any card in @cards { (card.person_id, card.skill_id) == key }
    }
}

// Whether these have just those learners, once each, at every session that isn't over.
pub spec fn are_all_of(shown: [Roster], db: State, now: Moment, listed: Listed) -> Bool {
  opaque

  shown.strictly_sorted((a, b) => a.day < b.day)
    and (every it in shown {
      sessions.is_upcoming(db, now, it.day) and it.is_true_to(db, listed)
    })
    and every day: Date, key: TrainingKey {
      if sessions.is_upcoming(db, now, day) and belongs(db, listed, day, key) {
        any it in shown { it.day == day }
      }
    }
}

// `all` is from `access.all_entries`. Sessions with nobody to list are left out.
pub fn by_session(
  db: State,
  viewer: Viewer,
  now: Moment,
  all: [Entry],
  listed: Listed,
) -> List<Roster> {
  proved require viewer.standing is not :learner and entries.are_all_of(all, db)
  claim are_all_of(result, db, now, listed)

  days = sessions.upcoming(db, now).filter(day => db.invitations.count_under(day) > 0)
  prove every day: Date, key: TrainingKey {
    if sessions.is_upcoming(db, now, day) and belongs(db, listed, day, key) { days.has(day) }
  }

  found = days.map(day => Roster(db, viewer, day, all, listed))
  prove found.size == days.size
    and every i in 0..days.size { found[i].day == days[i] and found[i].is_true_to(db, listed) }
  prove days.strictly_sorted((a, b) => a < b)
  prove found.strictly_sorted((a, b) => a.day < b.day)
  found.filter(it => not it.cards.is_empty())
}

fn Roster.new(db: State, viewer: Viewer, day: Date, all: [Entry], listed: Listed) -> Roster {
  proved require viewer.standing is not :learner and entries.are_all_of(all, db)
  claim result.day == day and result.is_true_to(db, listed)

  found = all.filter(entry => is_listed(db, viewer, listed, day, entry))
  Roster { day, cards: found.map(entry => Card(db, viewer, entry)) }
}

fn is_listed(db: State, viewer: Viewer, listed: Listed, day: Date, entry: Entry) -> Bool {
  db.invitations.get((day, entry.person_id))?.skill_id == entry.skill_id and match listed {
    :in_need => seating.needs_mender(db, day, entry.person_id)
    :seated_with(id) => access.mender_of(db, viewer, day, entry.person_id) == id
  }
}
