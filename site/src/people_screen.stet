// Everyone in the book.
import extra/data_table { DataTable }
import ../../src/people
import ./layout { Shell }

view PeopleScreen() at "/people" in Shell {
  live everyone = await Server.people.list()
  live columns = [data_table.column("name", "Name")]
  live table = data_table.table(@everyone, entry => entry.id, @columns, default_sort: "name")

  <title>"People"</title>
  <header><h1>"People"</h1></header>
  <DataTable table={@table} label="People"/>
}
