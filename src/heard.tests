// What the book knows of what a guest has heard: who is owed news, and who shows as "Emailed".
import calls { Seen }
import test_tabs
import server/scenarios { checkpoint, set_peer, wait }
import ./booked_cafe { booked_cafe }
import ./busy_cafe { BusyCafe }
import ./correspondence { Change, Correspondence }
import ./dates { afternoon, april, february, february_20, march }
import ./inbox { answer_mail_to, bring_mail_back, emailed, letters_to }
import ./invitations
import ./main { play }
import ./quiet_cafe { quiet_cafe }
import ./sessions { Arrangements }

// ## A letter that may have arrived

test "an invitation that's withdrawn while its letter is on the way is followed by another"
    with scenarios {
  play(() => {
    BusyCafe { olive, carla, darning, .. } = BusyCafe()
    since = checkpoint()
    set_peer("smtp", :slow(3s))
    olive.client.send(Server.invitations.invite(april, carla, darning))
    wait(1s)
    olive.client.send(Server.invitations.withdraw(april, carla, Seen.of(none)))
    wait(30s)
    expect letters_to("carla", since).map(letter => letter.contains("We're sorry")) == [false, true]
  })
}

test "an invitation that's on its way as the place changes is followed by the new place"
    with scenarios {
  play(() => {
    mail = Correspondence()
    set_peer("smtp", :slow(3s))
    mail.invite()
    wait(1s)
    mail.set_place("Garden")
    wait(1m)
    expect mail.heard() == ["Reading room", "Garden"]
  })
}

test "an invitation that's on its way as the session moves is followed by the new day"
    with scenarios {
  play(() => {
    (cafe, since) = (booked_cafe(), checkpoint())
    set_peer("smtp", :slow(3s))
    cafe.invite("Dev", "Zippers")
    wait(1s)
    expect cafe.move(february, february_20) == ""
    bring_mail_back()
    expect letters_to("dev", since).map(it => it.contains("February 20")) == [false, true]
    desk = cafe.desk(february_20)
    expect desk.invited.any(it => it.name == "Dev" and it.is_emailed)
  })
}

test "an invitation that the relay took but never confirmed is still called off" with scenarios {
  play(() => {
    mail = Correspondence()
    set_peer("smtp", :drop)
    mail.invite()
    wait(200ms)
    set_peer("smtp", :ok)
    mail.withdraw()
    wait(15m)
    expect mail.heard() == ["Reading room", "off"]
  })
}

test "withdrawing, inviting and withdrawing during an outage still calls it off" with scenarios {
  play(() => {
    mail = Correspondence()
    mail.invite()
    wait(1m)
    set_peer("smtp", :down)
    mail.withdraw()
    mail.invite()
    wait(30m)
    mail.withdraw()
    set_peer("smtp", :ok)
    wait(30m)
    expect mail.heard() == ["Reading room", "off"]
  })
}

// ## "Emailed"

test "a save that changes nothing leaves everyone emailed" with scenarios, test_tabs {
  play(() => {
    (cafe, since) = (quiet_cafe(), checkpoint())
    expect cafe.move(february, february) == ""
    expect emailed(since) == "" and cafe.deliveries() == ["Emailed", "Emailed"]
  })
}

test "a letter that's on its way as the plans change doesn't count as emailed when it arrives"
    with scenarios {
  play(() => {
    mail = Correspondence()
    set_peer("smtp", :slow(3s))
    mail.make(march(2), :invite_or_withdraw, "")
    wait(1s)
    change: Change = each(:new_place, :other_time, :move(3, true), :call_off_and_ask_again)
    mail.make(march(2), change, "Garden")
    set_peer("smtp", :status(550))
    wait(1m)
    expect mail.diary() == [(march(2), "10:30 (Reading room)")]
    expect mail.shown_as_emailed().is_empty()
  })
}

test "someone whose letter is given up isn't shown as emailed, and still gets later news"
    with scenarios, test_tabs {
  play(() => {
    (cafe, since) = (quiet_cafe(), checkpoint())
    answer_mail_to("ann", :status(550))
    cafe.rearrange(afternoon)
    all_but_ann: List<Text> = ["Not emailed, so call 555 0101", "Emailed"]
    for _ in 0..4 {
      wait(24h)
      expect cafe.deliveries() == all_but_ann
    }

    answer_mail_to("ann", :ok)
    wait(12h)
    expect cafe.deliveries() == all_but_ann and cafe.seats() == "Ann:Meg Ben:Tom"
    expect letters_to("ann", since).is_empty()

    cafe.rearrange(Arrangements { ..afternoon, place: "Town hall" })
    wait(30s)
    expect letters_to("ann", since).map(it => it.contains("at 14:00 (Town hall)")) == [true]
    expect cafe.deliveries() == ["Emailed", "Emailed"]
  })
}
