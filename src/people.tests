import test_tabs { css }
import server/scenarios
import ./cafe { organizer }
import ./main { play }

test "the list has everyone, by name" with scenarios, test_tabs {
  play(() => {
    olive = organizer()
    for name in ["Zoe", "Ann"] { _ = olive.note(name) }
    expect olive.client.open_tab("/people").texts(css("tbody tr")) == ["Ann", "Organizer", "Zoe"]
  })
}
