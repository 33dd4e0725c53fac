// What each person sees first.
import time { Date }
import server/backend { Now, User }
import ./access
import ./access { Viewer }
import ./attendance { Answer }
import ./cards
import ./cards { Card }
import ./coverage
import ./coverage { Coverage }
import ./invitations
import ./invitations { Suggestion }
import ./people
import ./people { Profile }
import ./rosters
import ./rosters { Roster }
import ./sessions
import ./sessions { SessionDay }
import ./state { State }

// A session, and the viewer's own part in it. `skill` is the name of the one that they're invited
// to practice, if they still have a step to take in it.
pub data Plan { session: SessionDay, answer: Answer?, is_invited: Bool, skill: Text? }

// `pupils` are the learners of the viewer's own skills, and `seated` are those who sit with them.
pub data ForMenders {
  skills: List<Coverage>,
  pupils: List<Card>,
  seated: List<Roster>,
  latest_held: Date?,
}

// `best` is ranked for the session on `day`. `in_need` has everyone who needs a mender.
pub data ForOrganizers { day: Date?, best: List<Suggestion>, in_need: List<Roster> }

// `plans` has the next session, and then each later one that the viewer is invited to.
pub data Home {
  profile: Profile,
  held: List<Card>,
  plans: List<Plan>,
  for_menders: ForMenders?,
  for_organizers: ForOrganizers?,
}

spec fn Plan.is_true_to(self, db: State, now: Moment, person_id: Str) -> Bool {
  (day, shown) = (@session.day, @session.arrangements)
  db.sessions.row(day) is some(saved)
    and saved.starts == shown.starts
    and saved.place == shown.place
    and @session.timing == (if day == db.today(now) { :today } else { :future })
    and @answer == db.answers.row((day, person_id))
    and @is_invited == (db.invitations.row((day, person_id)) is not none)
    and @skill == invitations.skill_invited_for(db, day, person_id)
}

// Whether this has the next session and each of this person's invitations that isn't over, once,
// earliest first, and no other session.
spec fn are_plans_of(shown: [Plan], db: State, now: Moment, person_id: Str) -> Bool {
  opaque

  sessions.is_next(db, now, shown.first()?.session.day)
    and shown.strictly_sorted((a, b) => a.session.day < b.session.day)
    and (every it in shown { it.is_true_to(db, now, person_id) })
    and (every i in 1..shown.size { shown[i].is_invited })
    and every day: Date {
      if sessions.is_upcoming(db, now, day) and db.invitations.row((day, person_id)) is not none {
        any it in shown { it.session.day == day }
      }
    }
}

spec fn is_top_of_ranking(best: [Suggestion], db: State, session: Date?) -> Bool {
  day = session else return best.is_empty()
  any ranked: List<Suggestion> {
    invitations.is_ranking_of(ranked, db, day) and best == ranked[..min(ranked.size, 3)]
  }
}

export query mine(user: User, db: State, now: Now) -> Home {
  spec standing = access.standing_of(db, user.id, user.role)
  claim if db.is_sound() { succeeds == (standing is not none) }
  claim if succeeds { are_plans_of(result.plans, db, now, result.profile.id) }
  claim if succeeds {
    db.accounts.row(user.id) == result.profile.id
      and cards.are_all_of(result.held, db, result.profile.id)
  }

  claim if succeeds {
    (result.for_menders is none) == (standing == :learner)
      and if result.for_menders is some(shown) {
        coverage.is_coverage_of(shown.skills, db)
          and rosters.are_all_of(shown.seated, db, now, :seated_with(result.profile.id))
      }
  }

  claim if succeeds {
    (result.for_organizers is not none) == (standing == :organizer)
      and if result.for_organizers is some(shown) {
        sessions.is_first_after_today(db, now, shown.day)
          and is_top_of_ranking(shown.best, db, shown.day)
          and rosters.are_all_of(shown.in_need, db, now, :in_need)
      }
  }

  viewer = access.viewer_for(db, user)
  Home {
    profile: people.profile(user, db, viewer.person_id),
    held: cards.of_person(user, db, now, viewer.person_id),
    plans: plans_of(db, viewer, now),
    for_menders: if viewer.standing is :learner { none } else { for_menders(db, viewer, now) },
    for_organizers: if viewer.standing is :organizer {
      for_organizers(db, viewer, now, sessions.first_after_today(db, now))
    } else {
      none
    },
  }
}

// This and `days_shown` are public for privacy.stet.
pub fn plans_of(db: State, viewer: Viewer, now: Moment) -> List<Plan> {
  claim if db.people.row(viewer.person_id) is not none { succeeds }
  claim if succeeds { are_plans_of(result, db, now, viewer.person_id) }

  days_shown(db, viewer, now).map(day => Plan(db, viewer, day, now))
}

pub fn days_shown(db: State, viewer: Viewer, now: Moment) -> List<Date> {
  claim sessions.is_next(db, now, result.first()) and result.strictly_sorted((a, b) => a < b)
  claim every day: Date {
    result.has(day)
      == (day == result.first()
        or (sessions.is_upcoming(db, now, day)
          and db.invitations.row((day, viewer.person_id)) is not none))
  }

  upcoming = sessions.upcoming(db, now)
  next = upcoming.first()
  days = upcoming.filter(day => day == next or access.is_invited(db, viewer, day, viewer.person_id))
  prove days.first() == next
  days
}

fn Plan.new(db: State, viewer: Viewer, day: Date, now: Moment) -> Plan {
  claim succeeds
    == (db.sessions.row(day) is not none and db.people.row(viewer.person_id) is not none)
  claim if succeeds and day >= db.today(now) {
    result.session.day == day and result.is_true_to(db, now, viewer.person_id)
  }

  Plan {
    session: sessions.find(db, day, now),
    answer: access.answer_of(db, viewer, day, viewer.person_id),
    is_invited: access.is_invited(db, viewer, day, viewer.person_id),
    skill: invitations.skill_to_practice(db, viewer, day, viewer.person_id),
  }
}

fn for_menders(db: State, viewer: Viewer, now: Moment) -> ForMenders {
  claim succeeds
    == (viewer.standing is not :learner and db.people.row(viewer.person_id) is not none)
  claim if succeeds { coverage.is_coverage_of(result.skills, db) }
  claim if succeeds {
    rosters.are_all_of(result.seated, db, now, :seated_with(viewer.person_id))
  }

  own = access.entries_of(db, viewer, viewer.person_id).filter(it => it.training.is_qualified())
  all = access.all_entries(db, viewer)
  pupils = all.filter(entry => {
    entry.is_active()
      and not entry.training.is_qualified()
      and own.any(it => it.skill_id == entry.skill_id)
  })

  // Steps are recorded from here only on a session's own day.
  latest_held = sessions.latest_held(db, now)
  under_way = if latest_held == db.today(now) { latest_held } else { none }
  ForMenders {
    skills: coverage.thinnest_first(db, viewer),
    pupils: pupils.map(entry => Card(db, viewer, entry, under_way)),
    seated: rosters.by_session(db, viewer, now, all, :seated_with(viewer.person_id)),
    latest_held,
  }
}

fn for_organizers(db: State, viewer: Viewer, now: Moment, session: Date?) -> ForOrganizers {
  claim succeeds == (viewer.standing is not :learner)
  claim if succeeds {
    result.day == session and is_top_of_ranking(result.best, db, session)
  }

  claim if succeeds { rosters.are_all_of(result.in_need, db, now, :in_need) }

  var best = if session is some(day) { invitations.suggestions_for(db, viewer, day) } else { [] }
  best.truncate(3)
  in_need = rosters.by_session(db, viewer, now, access.all_entries(db, viewer), :in_need)
  ForOrganizers { day: session, best, in_need }
}
