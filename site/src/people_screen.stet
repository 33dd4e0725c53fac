// Everyone in the book.
import fields
import icons { Icon }
import locale
import time { Date }
import extra/data_table { DataTable }
import ../../src/account
import ../../src/cards { Card }
import ../../src/people { ListedPerson }
import ./layout { Shell }
import ./parts { PersonLink }
import ./person_forms { NewPersonDialog }
import ./trail { SmallTrail, status_of }

// The table sorts and searches by the fields that are text or dates.
data Row { id: Text, name: Text, status: Text, mends: Text, learning: Text, latest_step: Date? }

Row is fields.Fields

fn Row.new(person: ListedPerson) -> Row {
  Row {
    id: person.id,
    name: person.name,
    status: describe(person),
    mends: skill_names(person.held.filter(card => card.next is none and not card.is_put_aside)),
    learning: skill_names(under_way(person)),
    latest_step: person.held.filter_map(card => card.steps.last()?.session).max(),
  }
}

fn describe(person: ListedPerson) -> Text {
  if person.is_away { return "Away" }
  if person.held.any(card => card.next is none) { return "Mender" }
  if person.held.any(card => not card.steps.is_empty()) { return "Learner" }
  if person.held.is_empty() { "No skills yet" } else { "Visitor" }
}

fn under_way(person: ListedPerson) -> List<Card> {
  person.held.filter(card => card.next is not none and not card.is_put_aside)
}

fn skill_names(held: [Card]) -> Text { held.map(card => card.skill).join(", ") }

view PeopleScreen() at "/people" in Shell {
  live me = await Server.account.me()
  live everyone = await Server.people.list()
  live columns = [
    data_table.column("name", "Name"),
    data_table.column("status", "Status", filter: true, cell_class: "card-top"),
    data_table.column("learning", "Learning", cell_class: "wrap"),
    data_table.column("mends", "Mends", cell_class: "wrap"),
    data_table.column("latest_step", "Latest step", cell_class: "wide-only"),
  ]
  live rows = @everyone.map(person => Row(person))
  live table = data_table.table(@rows, entry => entry.id, @columns, default_sort: "name")

  <title>"People"</title>
  <header>
    <hgroup>
      <h1>"People"</h1><p>"Visitors, learners and menders, and what comes next for each."</p>
    </hgroup>
    if @me.standing is :organizer { <NoteVisitorButton/> }
  </header>
  <DataTable table={@table} label="People">
    view cell(row, field) {
      match field {
        "name" => <PersonLink id={row.id} name={row.name}/>
        "learning" => {
          if @everyone.first_where(it => it.id == row.id) is some(person) {
            <NextSteps person={person}/>
          }
        }
        "latest_step" => "{row.latest_step.map(day => locale.date(day)) else ""}"
        else => "{@table.cell_text(row, field)}"
      }
    }
  </DataTable>
}

view NextSteps(person: ListedPerson) {
  for card in under_way(person) {
    <div class="row next-step">
      <SmallTrail card={card}/>
      <span>{card.skill} <span class="muted">" · {status_of(card)}"</span></span>
    </div>
  }
}

pub view NoteVisitorButton() {
  var is_adding = false

  <button class="primary" on.click={@is_adding = true}>
    <Icon name={icons.user_plus}/>"Note a visitor"
  </button>
  if @is_adding { <NewPersonDialog on.close={@is_adding = false}/> }
}
