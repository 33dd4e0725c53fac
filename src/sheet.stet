// The sheet that menders have open during a session.
import time { Date }
import server/backend { Now, User }
import ./access
import ./sessions
import ./sessions { SessionDay }
import ./state { State }

pub data Sheet { session: SessionDay }

export query for_day(user: User, db: State, now: Now, day: Date) -> Sheet {
  access.viewer_for(db, user).check_sees_everyone()
  Sheet { session: sessions.find(db, day, now) }
}
