import test_tabs { BrowserTab, css }
import server/scenarios { wait }
import ./actors { member }
import ./class_cafe { Class }
import ./dates { december, february, january, march }
import ./learning
import ./main { play }

fn record(tab: BrowserTab, what: Str, note: Str = "") {
  tab.click("Record that {what}")
  tab.type("What was mended? (optional)", note)
  tab.click("Record the step")
}

test "a mender records a step on the sheet, which then offers that learner no more"
    with scenarios, test_tabs {
  play(() => {
    Class { olive, meg, lia, darning } = Class()
    _ = olive.note("Bo", wants: [olive.add_skill("Zippers")])
    olive.client.send(Server.learning.put_aside(olive.note("Cy", wants: [darning]), darning, true))
    meg.teach(lia.id, darning, [january])

    tab = meg.client.open_tab("/sessions/{february}")
    expect tab.texts(css(".learners .name")) == ["Lia", "Bo"]
    expect tab.texts(css(".learners button")) == ["Record “helped”"]
    record(tab, "Lia helped: Darning", note: "A sock")
    expect tab.texts(css(".learners .name")) == ["Bo"]
    expect tab.texts(css("#recorded small")) == ["Darning: helped, with Meg", "“A sock”"]
    expect not olive.client.open_tab("/sessions/{february}").is_visible("Call off")

    expect lia.client.open_tab("/people/{lia.id}").texts(css(".trail .done small"))
      == ["Jan 9, 2027, with Meg", "Feb 13, 2027, with Meg", "“A sock”"]
  })
}

test "nothing can be recorded from tomorrow's sheet, or by someone who isn't qualified"
    with scenarios, test_tabs {
  play(() => {
    Class { olive, meg, .. } = Class()
    for tab in [
      meg.client.open_tab("/sessions/{march(2)}"),
      olive.client.open_tab("/sessions/{march(1)}"),
    ] {
      expect tab.texts(css(".learners .badge")) == ["Next: watch"]
        and tab.count(css(".learners button")) == 0
    }
  })
}

test "a mender records the last step on a learner's page, and takes it back"
    with scenarios, test_tabs {
  play(() => {
    Class { meg, lia, darning, .. } = Class()
    meg.teach(lia.id, darning, [december, january])
    tab = meg.client.open_tab("/people/{lia.id}")
    record(tab, "Lia repaired alone: Darning")
    expect tab.is_visible("Lia is now a mender in Darning!")
      and tab.is_visible("Mar 1, 2027, with Meg")
    expect tab.texts(css(".training .badge")) == ["Mender"]

    tab.click("More for Darning")
    tab.click("Take back the latest step")
    tab.click("Take it back")
    expect tab.texts(css(".training .badge")) == ["Next: repair alone"]
  })
}

test "a dialog that's open while another mender records doesn't add a second step"
    with scenarios, test_tabs {
  play(() => {
    class = Class()
    max = member(class.olive, "Max")
    class.olive.vouch(max.id, class.darning)
    tab = max.client.open_tab("/sessions/{march(1)}")
    tab.click("Record that Lia watched: Darning")
    class.meg.teach(class.lia.id, class.darning, [february])
    wait(20s)
    tab.click("Record the step")
    expect tab.is_visible("Lia's next step is to help.") and class.taken().size == 1
  })
}

test "a step is recorded once, whatever the network does" with scenarios, test_tabs {
  play(() => {
    class = Class()
    tab = class.meg.client.open_tab("/sessions/{march(1)}")
    tab.set_network(each(:lost_request(1), :lost_reply(1), :repeat(5s)))
    record(tab, "Lia watched: Darning")
    wait(45s)
    expect class.taken().size == 1 and not tab.is_visible("Record the step")
  })
}
