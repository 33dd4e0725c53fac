// Scenes run the real main on a simulated network, disk and clock. actors.tests has their people.
import calls { Edit, Seen }
import time { Date }
import server/scenarios { Checkpoint, TestClient, anonymous, checkpoint, set_peer, start, wait }
import ./actors { signed_in }
import ./dates { afternoon, february, february_20, march, set_clock }
import ./filling
import ./inbox { emailed, letters_to }
import ./invitations
import ./people
import ./sessions

// Starts the server and runs a scene, which begins on Monday 2027-03-01, just after 09:00 UTC.
pub fn play(scene: fn()) {
  settings = settings_for("olive")
  scenarios.run(main, settings: settings.map(it => it[..]), scene)
}

fn settings_for(organizer: Str) -> List<Text> {
  [
    "ADMIN_EMAIL={organizer}@example.com",
    "ADMIN_PASSWORD=a-password",
    "SMTP={scenarios.mail_relay_address("smtp")}",
    "MAIL_FROM=app@example.com",
    "SITE_URL=https://app.example",
  ]
}

test "the server starts with no settings, and shows a stranger nothing" with scenarios {
  scenarios.run(main, () => {
    expect anonymous().send(Server.people.list()) fails e and e.kind is :signed_out
  })
}

// ## Books that earlier releases saved

// The last release without seats saved this. It has seating_cafe.tests's learners and menders, and
// Lia, Ann and Joe have been emailed invitations to practice Darning on February 13.
const before_seats = embed "../test/book_before_seats/"

// Ann was emailed an invitation to February 13, and Ben one to March 13. Then the relay went down,
// Ann's session was moved to February 20, and Dev was invited to a new one on February 13.
const with_waiting_letters = embed "../test/book_with_waiting_letters/"

// Runs a scene on one of those, and gives it an organizer and the moment before the server started.
fn play_on_old_book(book: [(Str, [u8])], scene: fn(TestClient, Checkpoint)) {
  paths = book.map(((name, _)) => "data/{name}")
  files = List.filled_by(book.size, i => (paths[i][..], book[i].1))
  scenarios.run(main, autostart: false, files: files, () => {
    set_clock("2027-01-10T12:00:00Z")
    since = checkpoint()
    settings = settings_for("pat")  // Olive's password has a real hash, which a test can't check.
    start(settings.map(it => it[..]))
    scene(signed_in("pat").client, since)
  })
}

test "a book from before there were seats opens without any, and Fill gives them out"
    with scenarios {
  play_on_old_book(before_seats, (pat, since) => {
    desk = pat.send(Server.invitations.desk(february)) else never
    expect desk.invited.filter(it => it.needs_mender and it.is_emailed).map(it => it.name)
      == ["Ann", "Joe", "Lia"]
    expect desk.menders.map(it => it.places_left) == [2, 2, 2] and emailed(since) == ""

    plan = pat.send(Server.filling.plan(february))
    pat.send(Server.filling.carry_out(february, Seen.of(plan)))
    expect plan.map(it => "{it.person}:{it.mender}")
      == ["Lia:Meg", "Ann:Meg", "Ben:Priya", "Dev:Tom", "Eva:Priya", "Finn:Tom"]
    expect emailed(since) == "ben dev eva finn"
    left =
      (pat.send(Server.invitations.desk(february)) else never).invited.filter(it => it.needs_mender)
    expect left.map(it => "{it.name}: {it.skill else ""}") == ["Joe: Darning"]
  })
}

fn shown_as_emailed(organizer: TestClient, day: Date? = none) -> List<Text> {
  desk = organizer.send(Server.invitations.desk(day)) else never
  desk.invited.filter(it => it.is_emailed).map(it => it.name)
}

test "an older book's invitations count as emailed until their session changes" with scenarios {
  play_on_old_book(before_seats, (pat, since) => {
    expect shown_as_emailed(pat) == ["Ann", "Joe", "Lia"]
    set_peer("smtp", :down)
    was = (pat.send(Server.invitations.desk(february)) else never).session.arrangements
    (now, day) = each((afternoon, february), (copy was, february_20))
    _ = pat.send(Server.sessions.update(february, Edit.of(was, now), new_day: day))
    wait(1m)
    expect shown_as_emailed(pat).is_empty()

    set_peer("smtp", :ok)
    wait(30m)
    expect emailed(since) == "ann joe lia" and shown_as_emailed(pat) == ["Ann", "Joe", "Lia"]
  })
}

test "the letters that an earlier release left waiting go, each for its own session"
    with scenarios {
  play_on_old_book(with_waiting_letters, (pat, since) => {
    expect emailed(since) == "ann dev"
    expect letters_to("ann", since)[0].contains("February 13.\n\nWe meet on Saturday, February 20")
    expect letters_to("dev", since)[0].contains("again. We meet on Saturday, February 13")
    expect [february, february_20, march(13)].map(day => shown_as_emailed(pat, day).join(" "))
      == ["Dev", "Ann", "Ben"]
  })
}
