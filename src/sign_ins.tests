import tasks
import test_tabs { BrowserTab, css }
import server/scenarios { anonymous, checkpoint, start, wait }
import ./account
import ./actors { member, organizer, signed_in }
import ./coverage
import ./inbox { mailed_code }
import ./invitations
import ./learning
import ./main { play }
import ./people
import ./reset
import ./small_cafe { SmallCafe }

test "an organizer can promote, demote and disable another, but not themselves" with scenarios {
  play(() => {
    olive = organizer()
    ann = member(olive, "Ann")
    expect ann.client.send(Server.people.add(people.Details { name: "Bo" }, [])) fails e
      and e.kind is :forbidden
    expect ann.client.send(Server.sign_ins.set_role(ann.id, :organizer)) fails e
      and e.kind is :forbidden

    olive.client.send(Server.sign_ins.set_role(ann.id, :organizer))
    expect ann.client.send(Server.sign_ins.set_disabled(ann.id, true)) fails e
      and e.kind is :forbidden
    ann.client.send(Server.sign_ins.set_role(olive.id, :member))
    expect olive.client.send(Server.people.list()) fails e and e.kind is :forbidden
    ann.client.send(Server.sign_ins.set_disabled(olive.id, true))
    expect olive.client.send(Server.people.list()) fails e and e.kind is :signed_out
  })
}

test "when two organizers remove each other at once, one of them is left" with scenarios {
  play(() => {
    olive = organizer()
    ann = member(olive, "Ann")
    olive.client.send(Server.sign_ins.set_role(ann.id, :organizer))
    attempts = [
      olive.client.new_call(Server.sign_ins.set_role(ann.id, :member)),
      ann.client.new_call(Server.sign_ins.set_disabled(olive.id, true)),
    ]

    replies = simulate(only: [], () => tasks.map_index(2, i => attempts[i].send()))
    expect replies.count(reply => reply.status() == 200) == 1
    expect [olive, ann].count(
      it => it.client.post_call(Server.invitations.desk(none)).status() == 200
    ) == 1
  })
}

test "each new ADMIN_EMAIL adds an organizer with a name of their own" with scenarios {
  play(() => {
    for login in ["pat", "quin", "quin"] { start(["ADMIN_EMAIL={login}@example.com"]) }
    expect signed_in("quin").client.send(Server.people.list()).map(person => person.name)
      == ["Organizer", "Organizer 2", "Organizer 3"]
  })
}

test "a person has one sign-in, and a sign-in has one person" with scenarios {
  play(() => {
    olive = organizer()
    (ann, bo) = (member(olive, "Ann"), olive.note("Bo"))
    expect olive.client.send(Server.sign_ins.give(ann.id, "other@example.com")) fails e
      and e.message == "Ann already has a sign-in."

    olive.client.send(Server.sign_ins.give(olive.note("Cy"), "cy@example.com"))
    for taken in ["ann@example.com", "CY@example.com"] {
      expect olive.client.send(Server.sign_ins.give(bo, taken)) fails e
        and e.message == "Someone else signs in with that address."
    }
  })
}

test "a link that's withdrawn stops working" with scenarios {
  play(() => {
    (olive, since) = (organizer(), checkpoint())
    bo = olive.note("Bo")
    olive.client.send(Server.sign_ins.give(bo, "bo@example.com"))
    code = mailed_code("bo", since)
    olive.client.send(Server.sign_ins.withdraw(bo))
    expect anonymous().send(Server.reset.set_password(code, "a-password")) fails _
    expect olive.client.send(Server.sign_ins.of_person(bo)) is none
  })
}

test "from a person's page, an organizer gives a sign-in, promotes it and turns it off"
    with scenarios, test_tabs {
  play(() => {
    (olive, since) = (organizer(), checkpoint())
    tab = olive.client.open_tab("/people/{olive.note("Ann")}")
    tab.type("Address to sign in with", "ann@example.com")
    tab.click("Email them a sign-in link")
    expect tab.is_visible("A link has gone to ann@example.com, and hasn't been used yet.")
    anonymous().send(Server.reset.set_password(mailed_code("ann", since), "a-password"))
    ann = signed_in("ann")

    tab.reload()
    tab.click("Make organizer")
    tab.click("Yes, make organizer")
    expect ann.client.send(Server.people.list()).size == 2
    tab.click("Remove as organizer")
    expect tab.is_visible("Signs in with ann@example.com.")

    tab.click("Turn off sign-in")
    tab.click("Turn it off")
    expect ann.client.send(Server.people.list()) fails e and e.kind is :signed_out
    expect tab.is_visible("Mark as back")
    tab.click("Turn sign-in back on")
    expect signed_in("ann").id == ann.id
  })
}

// ## Menders who can't sign in

fn listed_on(home: BrowserTab) -> List<Text> {
  wait(3s)  // The page follows the book by itself.
  home.texts(css(".missing-sign-ins span:has(a)"))
}

test "a mender stays on Home's list until they can sign in, and it says why they can't"
    with scenarios, test_tabs {
  play(() => {
    SmallCafe { olive, meg, tom, .. } = SmallCafe("2027-01-10T12:00:00Z")
    (tab, since) = (olive.client.open_tab("/"), checkpoint())
    expect listed_on(tab) == ["Tom no sign-in"]
    olive.client.send(Server.sign_ins.give(tom, "tom@example.com"))
    expect listed_on(tab) == ["Tom link not used"]
    anonymous().send(Server.reset.set_password(mailed_code("tom", since), "a-password"))
    expect listed_on(tab).is_empty()

    olive.client.send(Server.sign_ins.set_disabled(meg.id, true))
    expect listed_on(tab).is_empty()
    olive.client.send(Server.people.set_away(meg.id, false))
    expect listed_on(tab) == ["Meg turned off"]
    expect tab.texts(css(".washing-line h3")) == ["Darning", "Zippers"]
    expect tab.texts(css(".washing-line .hold")) == ["Rests on one mender", "Rests on one mender"]
    olive.client.send(Server.sign_ins.set_disabled(meg.id, false))
    expect listed_on(tab).is_empty() and tab.count(css(".missing-sign-ins")) == 0
  })
}

type Account =
  | never_given
  | link_unused
  | link_withdrawn
  | working
  | turned_off
  | turned_on_again
  | unused_and_off

type Part = covers_one | covers_two | put_one_of_two_aside | put_it_aside | away | learner

test "Home lists just those who count toward coverage and whose password doesn't let them in"
    with scenarios, test_tabs {
  play(() => {
    (olive, account, part) = (organizer(), each(Account.all), each(Part.all))
    id = if account is :working | :turned_off | :turned_on_again {
      member(olive, "Max").id
    } else {
      olive.note("Max")
    }

    if account is :link_unused | :link_withdrawn | :unused_and_off {
      olive.client.send(Server.sign_ins.give(id, "max@example.com"))
    }

    if account is :link_withdrawn { olive.client.send(Server.sign_ins.withdraw(id)) }
    if account is :turned_off | :turned_on_again | :unused_and_off {
      olive.client.send(Server.sign_ins.set_disabled(id, true))
    }

    if account is :turned_on_again { olive.client.send(Server.sign_ins.set_disabled(id, false)) }

    darning = olive.add_skill("Darning")
    if part is :learner { olive.enroll(id, darning) } else { olive.vouch(id, darning) }
    if part is :covers_two | :put_one_of_two_aside { olive.vouch(id, olive.add_skill("Hems")) }
    if part is :put_it_aside | :put_one_of_two_aside {
      olive.client.send(Server.learning.put_aside(id, darning, true))
    }

    olive.client.send(Server.people.set_away(id, part is :away))

    counts = olive.client.send(Server.coverage.of_skills()).any(it => not it.menders.is_empty())
    signing_in = anonymous().post_call(Server.account.sign_in("max@example.com", "a-password"))
    expect olive.client.open_tab("/").texts(css(".missing-sign-ins a"))
      == if counts and signing_in.status() != 200 { ["Max"] } else { [] }
  })
}
