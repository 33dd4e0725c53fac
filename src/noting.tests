// The skills that Note a visitor shows, against those that it saves.
import test_tabs { BrowserTab, css }
import server/scenarios
import ./cafe { Cafe }
import ./main { play }
import ./people
import ./quiet_cafe { quiet_cafe }

const skill_field = "Would like to learn"
const asking = "Pick a skill from the list, or clear this text."

fn begin_noting_yan(cafe: Cafe) -> BrowserTab {
  tab = cafe.olive.client.open_tab("/people")
  tab.click("Note a visitor")
  tab.type("Name", "Yan")
  tab
}

fn pick(tab: BrowserTab, skill: Str) {
  tab.type(skill_field, skill)
  tab.click(css("[role=option]", text: skill))
}

// This is none if he isn't in the book.
fn yans_skills(cafe: Cafe) -> List<Text>? {
  yan = try cafe.olive.client.send(Server.people.list()).first_where(it => it.name == "Yan")
  yan.held.map(card => copy card.skill)
}

test "a skill that's typed but not picked stops the form, and nothing typed is lost"
    with scenarios, test_tabs {
  play(() => {
    cafe = quiet_cafe()
    (tab, typed) = (begin_noting_yan(cafe), each("Darning", "Darning, Zippers", "Knitting"))
    tab.type(skill_field, typed)
    tab.type("Phone", "555 0199")
    tab.click("Add to the book")
    expect yans_skills(cafe) is none
    expect tab.texts(css(".field-error")) == [asking] and tab.is_focused(skill_field)
    expect ["Name", skill_field, "Phone"].map(field => tab.value(field))
      == ["Yan", typed, "555 0199"]

    pick(tab, "Darning")
    expect not tab.is_visible(asking)
    tab.click("Add to the book")
    expect cafe.ranking().has("Yan Darning Meg")
  })
}

test "text after a picked skill stops the form until it's cleared" with scenarios, test_tabs {
  play(() => {
    cafe = quiet_cafe()
    tab = begin_noting_yan(cafe)
    pick(tab, "Darning")
    tab.type(skill_field, "zip")
    tab.type("Phone", "555 0199")
    tab.click("Add to the book")
    expect yans_skills(cafe) is none and tab.is_visible(asking)

    tab.type(skill_field, "")
    tab.type("Phone", "555 0198")
    tab.click("Add to the book")
    expect yans_skills(cafe) == some(["Darning"])
  })
}

test "a visitor can be noted with no skill, even if its field has spaces"
    with scenarios, test_tabs {
  play(() => {
    cafe = quiet_cafe()
    tab = begin_noting_yan(cafe)
    if each(false, true) { tab.type(skill_field, "  ") }
    tab.type("Phone", "555 0199")
    tab.click("Add to the book")
    expect yans_skills(cafe) == some([])
  })
}

table Typing | words: Str {
  nothing    | ""
  spaces     | "  "
  part       | "zip"
  whole      | "Darning"
  padded     | " Hems "
  two_skills | "Darning, Zippers"
  no_skill   | "Knitting"
}

table Key   | code: Str {
  enter     | "enter"
  down      | "arrowdown"
  backspace | "backspace"
  tab       | "tab"
}

type Act = enter_text(Typing) | press(Key) | click_an_option | remove_a_chip | leave
type Acts = List<Act> where it.size <= 6

fn chips_in(tab: BrowserTab) -> List<Text> {
  ["Darning", "Hems", "Zippers"].filter(it => tab.is_visible("Remove: {it}")).map(it => Text(it))
}

fn perform(tab: BrowserTab, act: Act) {
  match act {
    :enter_text(typing) => tab.type(skill_field, typing.words)
    :press(key) => tab.press_in(skill_field, key.code)
    :click_an_option => if tab.texts(css("[role=option]")).first() is some(skill) {
      tab.click(css("[role=option]", text: skill))
    }
    :remove_a_chip => if chips_in(tab).first() is some(skill) { tab.click("Remove: {skill}") }
    :leave => tab.press_in("Phone", "5")
  }
}

test "whatever is done in the field, a visitor is saved with just what it shows, or not at all" (
  acts: Acts,
) with scenarios, test_tabs {
  set_time_limit(5m)
  play(() => {
    cafe = quiet_cafe()
    tab = begin_noting_yan(cafe)
    for act in acts + [Act.leave] {
      (chips, text) = (chips_in(tab), tab.value(skill_field))
      perform(tab, act)

      // Enter can send the form.
      if yans_skills(cafe) is some(saved) {
        expect saved == chips and text.is_blank()
        return
      }
    }

    (chips, text) = (chips_in(tab), tab.value(skill_field))
    tab.click("Add to the book")
    if text.is_blank() {
      expect yans_skills(cafe) == chips
    } else {
      expect yans_skills(cafe) is none and tab.is_visible(asking)
      expect chips_in(tab) == chips and tab.value(skill_field) == text
    }
  })
}
