// Everyone in the book.
import icons { Icon }
import extra/data_table { DataTable }
import ../../src/account
import ../../src/people
import ./layout { Shell }
import ./parts { PersonLink }
import ./person_forms { NewPersonDialog }

view PeopleScreen() at "/people" in Shell {
  live me = await Server.account.me()
  live everyone = await Server.people.list()
  live columns = [data_table.column("name", "Name")]
  live table = data_table.table(@everyone, entry => entry.id, @columns, default_sort: "name")

  <title>"People"</title>
  <header>
    <hgroup>
      <h1>"People"</h1><p>"Visitors, learners and menders, and what comes next for each."</p>
    </hgroup>
    if @me.standing is :organizer { <NoteVisitorButton/> }
  </header>
  <DataTable table={@table} label="People">
    view cell(entry, _field) { <PersonLink id={entry.id} name={entry.name}/> }
  </DataTable>
}

pub view NoteVisitorButton() {
  var is_adding = false

  <button class="primary" on.click={@is_adding = true}>
    <Icon name={icons.user_plus}/>"Note a visitor"
  </button>
  if @is_adding { <NewPersonDialog on.close={@is_adding = false}/> }
}
