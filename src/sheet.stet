// The sheet that menders have open during a session.
import time { Date }
import server/backend { Now, User }
import ../share/stages { Stage }
import ./access
import ./cards
import ./cards { Card, SignedStep }
import ./entries { Entry }
import ./sessions
import ./sessions { SessionDay }
import ./state { State }

pub data Recorded { person_id: Text, person: Text, skill: Text, stage: Stage, step: SignedStep }

// `learners` are those who could take their next step at this session.
pub data Sheet { session: SessionDay, learners: List<Card>, recorded: List<Recorded> }

export query for_day(user: User, db: State, now: Now, day: Date) -> Sheet {
  viewer = access.viewer_for(db, user)
  all = access.all_entries(db, viewer)
  session = sessions.find(db, day, now)
  step_day = if session.timing is :future { none } else { some(day) }
  Sheet {
    session,
    learners: all
      .filter(entry => entry.is_ready_for(day))
      .map(entry => Card(db, viewer, entry, step_day)),
    recorded: all.filter_map(entry => recorded_at(db, entry, day)),
  }
}

fn recorded_at(db: State, entry: Entry, day: Date) -> Recorded? {
  position = try entry.training.steps.find_where(step => step.session == day)
  Recorded {
    person_id: entry.person_id,
    person: entry.person.name,
    skill: entry.skill,
    stage: Stage.all[position],
    step: cards.signed_steps(db, entry)[position],
  }
}
