// Everyone in the family, and what each of them is to the reader.
import fields
import icons { Icon }
import extra/data_table
import widgets/tabs
import ../../src/account
import ../../src/family { Listed }
import ./family_chart { FamilyChart }
import ./layout { Shell }
import ./person_forms { AddPersonDialog }

table Show | label: Str {
  chart    | "Chart"
  list     | "Directory"
}

view FamilyScreen(edit show: Show = :chart, head: Int? = none) at "/family" in Shell {
  live me = await Server.account.me()
  live everyone = await Server.family.everyone()
  var is_adding = false

  <title>"The family"</title>
  <header>
    <hgroup>
      <h1>"The family"</h1>
      <p>"{@everyone.size.with_noun("person", "people")}, and what each is to you"</p>
    </hgroup>
    if @me.is_organizer {
      <button class="primary" on.click={@is_adding = true}>
        <Icon name={icons.plus}/>"Add a person"
      </button>
    }
  </header>
  if @is_adding { <AddPersonDialog on.close={@is_adding = false}/> }
  if @everyone.is_empty() {
    <p class="empty">
      "Begin by adding yourself. From your own page you can add your parents, spouse and children."
    </p>
  } else {
    <tabs.Tabs
      id="family"
      aria-label="Views"
      items={Show.all}
      selected={@show}
      on.select={@show = value}
    >
      view label(tab) { {tab.label} }
    </tabs.Tabs>
    <tabs.Panel id="family" class="stack">
      match @show {
        :chart => <FamilyChart everyone={@everyone} chosen_head={head}/>
        :list => <Directory everyone={@everyone}/>
      }
    </tabs.Panel>
  }
}

data Entry { id: Int, name: Text, relation: Text, home: Text }

Entry is fields.Fields

view Directory(everyone: [Listed]) {
  live entries =
    everyone.map(it => Entry { id: it.id, name: it.name, relation: it.relation, home: it.home })
  live columns = [
    data_table.column("name", "Name"),
    data_table.column("relation", "To you", cell_class: "wrap"),
    data_table.column("home", "Town or city", filter: true),
  ]
  live table = data_table.table(@entries, entry => "{entry.id}", @columns, default_sort: "name")

  <data_table.DataTable table={@table} label="Relatives">
    view cell(entry, field) {
      match field {
        "name" => <a class="row-link" href="/family/{entry.id}">{entry.name}</a>
        else => "{@table.cell_text(entry, field)}"
      }
    }
  </data_table.DataTable>
}
