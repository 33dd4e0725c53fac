// These call the server directly, as anyone could.
import calls { ExportCall }
import tasks
import server/scenarios { anonymous, kill, start, wait }
import ./account
import ./actors { member }
import ./class_cafe { Class }
import ./dates { december, february, january, march }
import ./learning
import ./main { play }
import ./people

fn recording(class: Class, stage: Stage, session: Date) -> ExportCall<()> {
  Server.steps.record(
    NewStep { person_id: class.lia.id, skill_id: class.darning, stage, session },
    "",
  )
}

fn taking_back(class: Class) -> ExportCall<()> {
  Server.steps.take_back(class.lia.id, class.darning, Seen.of(class.taken()))
}

test "the steps go in order, at separate sessions, and then the learner is a mender"
    with scenarios {
  play(() => {
    class = Class()
    meg = class.meg
    expect meg.refusal(recording(class, :help, january)) == "Lia's next step is to watch."
    meg.client.send(recording(class, :watch, january))
    for too_early in [january, december] {
      expect meg.refusal(recording(class, :help, too_early))
        == "Lia already has a step in Darning at that session or a later one."
    }

    for wrong in [Stage.watch, Stage.repair] {
      expect meg.refusal(recording(class, wrong, february)) == "Lia's next step is to help."
    }

    meg.client.send(recording(class, :help, february))
    expect class.lia.client.send(Server.account.me()).standing is :learner
    meg.client.send(recording(class, :repair, march(1)))
    expect class.lia.client.send(Server.account.me()).standing is :mender
    expect meg.refusal(recording(class, :repair, march(1)))
      == "Lia is already qualified in Darning."
  })
}

test "each step shows its own mender and note" with scenarios {
  play(() => {
    class = Class()
    Class { olive, meg, lia, darning } = class
    max = member(olive, "Max")
    olive.vouch(max.id, darning)
    meg.teach(lia.id, darning, [january])
    helping = NewStep { person_id: lia.id, skill_id: darning, stage: :help, session: february }
    max.client.send(Server.steps.record(helping, "A sock"))
    expect class.taken() == [
      SignedStep { session: january, mender: "Meg", note: "" },
      SignedStep { session: february, mender: "Max", note: "A sock" },
    ]
  })
}

test "the learner, the organizer, another skill's mender and a stranger can't record"
    with scenarios {
  play(() => {
    class = Class()
    (zed, watching) = (member(class.olive, "Zed"), recording(class, :watch, february))
    class.olive.vouch(zed.id, class.olive.add_skill("Zippers"))
    zed.enroll(zed.id, class.darning)
    class.meg.teach(zed.id, class.darning, [december, january])

    expect class.lia.refusal(watching) == "You can't record your own steps."
    for other in [class.olive, zed] {
      expect other.refusal(watching) == "Only someone qualified in Darning can record a step."
    }

    expect anonymous().send(watching) fails e and e.kind is :signed_out
    expect class.taken().is_empty()
  })
}

test "a step needs a session whose day has come, and a learner who is still learning"
    with scenarios {
  play(() => {
    class = Class()
    Class { olive, meg, lia, darning } = class
    expect meg.refusal(recording(class, :watch, march(9))) == "There's no session on that day."
    watching = recording(class, :watch, march(2))
    expect meg.refusal(watching) == "That session hasn't happened yet."
    wait(15h)
    lia.client.send(Server.learning.put_aside(lia.id, darning, true))
    expect meg.refusal(watching) == "Lia is away, or has put Darning aside."
    lia.client.send(Server.learning.put_aside(lia.id, darning, false))
    meg.client.send(watching)

    expect olive.refusal(Server.sessions.cancel(march(2))).contains("so it has to stay")
    for id in [lia.id, meg.id] {
      expect olive.refusal(Server.learning.remove(id, darning))
        .contains("has taken or recorded steps")
    }
  })
}

test "a new mender teaches from their last step on, which then can't be taken back" with scenarios {
  play(() => {
    class = Class()
    Class { olive, meg, lia, darning } = class
    meg.teach(lia.id, darning, [december, january, february])
    bo = olive.note("Bo", wants: [darning])
    expect lia.teach(bo, darning, [january]) fails e
      and e.message == "You were still learning Darning at that session."
    lia.teach(bo, darning, [february])
    expect olive.refusal(taking_back(class))
      == "Lia has since recorded steps in Darning, so has to stay qualified."
  })
}

test "a step is taken back by its mender or an organizer, and only as they saw it" with scenarios {
  play(() => {
    class = Class()
    Class { olive, meg, lia, darning } = class
    max = member(olive, "Max")
    olive.vouch(max.id, darning)
    meg.teach(lia.id, darning, [december, january, february])
    undoing = taking_back(class)
    for other in [max, lia] {
      expect other.refusal(undoing)
        == "Only the mender who recorded a step, or an organizer, can take it back."
    }

    meg.client.send(undoing)
    expect lia.client.send(Server.people.list()) fails e and e.kind is :forbidden
    expect olive.client.send(undoing) fails e and e.code == "changed_elsewhere"
    olive.client.send(taking_back(class))
    expect class.taken().map(step => step.session) == [december]
  })
}

test "when several menders record at once, the learner moves on by one step" with scenarios {
  play(() => {
    simulate(only: [], () => {
      class = Class()
      menders = ["Max", "Mo", "Mia", "Mel"].map(name => member(class.olive, name))
      for mender in menders { class.olive.vouch(mender.id, class.darning) }
      replies = tasks.map_index(menders.size, i => {
        menders[i].client.post_call(
          recording(class, if i % 2 == 0 { :watch } else { :help }, march(1))
        )
      })

      expect replies.count(reply => reply.status() == 200) == 1 and class.taken().size == 1
    })
  })
}

test "a step is saved once, even if the server crashes or its disk fails" with scenarios {
  play(() => {
    class = Class()
    same_call = class.meg.client.with_header("idempotency-key", "first-step")
    _ = simulate(() => same_call.post_call(recording(class, :watch, february)))
    same_call.send(recording(class, :watch, february))
    kill()
    start([])
    expect class.taken() == [SignedStep { session: february, mender: "Meg", note: "" }]
  })
}
