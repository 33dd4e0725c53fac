import calls { Edit, Seen }
import test_tabs { css }
import server/scenarios { Checkpoint, becomes_true, checkpoint, kill, set_peer, start, wait }
import ./busy_cafe { BusyCafe, april }
import ./invitations
import ./main { play }
import ./sessions { Arrangements }
import ./training { march }

fn letters_to_carla(since: Checkpoint) -> List<Text> {
  wait(30s)
  since.outgoing_calls("MAIL carla@example.com").map(call => call.body)
}

test "an invitation is emailed if there's an address, and the page says which were"
    with scenarios, test_tabs {
  play(() => {
    (tab, since) = (BusyCafe().olive.client.open_tab("/invitations"), checkpoint())
    tab.click("Invite Carla Weiss for Darning")
    tab.click("Invite Ben Okafor for Zippers")
    [letter] = letters_to_carla(since) else panic("there should be one")
    expect letter.contains("We meet on Saturday, March 13, at 10:30 (Reading room).")
    expect letter.contains("Your next step in Darning is to watch.")
      and not letter.contains("sweater")
    expect tab.texts(css(".delivery")) == ["Not emailed, so ask them yourself", "Emailed"]
  })
}

test "with no contact address, an invitation goes to the one that they sign in with"
    with scenarios {
  play(() => {
    BusyCafe { olive, lia, darning, .. } = BusyCafe()
    since = checkpoint()
    olive.client.send(Server.invitations.invite(april, lia.id, darning))
    wait(30s)
    expect since.outgoing_calls("MAIL lia@example.com")[0].body.contains("is to repair alone.")
  })
}

test "someone who was emailed hears of a change, and that their practice is off" with scenarios {
  play(() => {
    BusyCafe { olive, carla, darning, .. } = BusyCafe()
    olive.client.send(Server.invitations.invite(april, carla, darning))
    wait(30s)

    since = checkpoint()
    usual = (olive.client.send(Server.invitations.desk(april)) else never).session.arrangements
    for place in ["Reading room", "Garden"] {
      _ = olive.client.send(Server.sessions.update(april, Edit.of(usual, Arrangements {
        ..usual,
        place,
      })))
    }

    expect letters_to_carla(since).map(letter => letter.contains("(Garden)")) == [true]

    olive.client.send(
      each(Server.sessions.cancel(april), Server.invitations.withdraw(april, carla, Seen.of(none)))
    )
    expect letters_to_carla(since)[1].contains("we can't offer you practice on Saturday, April 10")
  })
}

test "a letter outlasts an outage and a restart, unless it's withdrawn meanwhile" with scenarios {
  play(() => {
    BusyCafe { olive, carla, darning, .. } = BusyCafe()
    set_peer("smtp", :down)
    for day in [march(13), april] {
      olive.client.send(Server.invitations.invite(day, carla, darning))
    }

    olive.client.send(Server.invitations.withdraw(april, carla, Seen.of(none)))
    kill()

    since = checkpoint()
    set_peer("smtp", :ok)
    start([])
    wait(15m)
    expect letters_to_carla(since).map(letter => letter.contains("March 13")) == [true]
  })
}

test "an invitation that's withdrawn while its letter is on the way is followed by another"
    with scenarios {
  play(() => {
    BusyCafe { olive, carla, darning, .. } = BusyCafe()
    since = checkpoint()
    set_peer("smtp", :slow(3s))
    olive.client.send(Server.invitations.invite(april, carla, darning))
    wait(1s)
    olive.client.send(Server.invitations.withdraw(april, carla, Seen.of(none)))
    expect letters_to_carla(since).map(letter => letter.contains("We're sorry")) == [false, true]
  })
}
