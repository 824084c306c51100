// Everyone on the town's roll.
import icons { Icon }
import messages
import extra/data_table { DataTable, FilterOption }
import ../../src/account
import ../../src/roll { Home }
import ./layout { Shell }
import ./newcomers { Newcomers }
import ./parts { Heading, HomeLabel, PersonLink }
import ./person_forms { NewPersonDialog }

table Say | text: Literal? {
  title   | `People`
  lead    | `The town''s roll, at home and abroad.`
  add     | `Add a person`
  name    | `Name`
  home    | `Home`
  nobody  | `Nobody is on the roll yet.`
}

Say is translated

view RollScreen() at "/roll" in Shell {
  live me = await Server.account.me()
  live entries = await Server.roll.list()
  live homes = Home.all.map(home => FilterOption { value: home.name, label: parts.home_text(home) })
  live columns = [
    data_table.column("name", say(:name)),
    data_table.column("home", say(:home), options: @homes),
  ]
  live table = data_table.table(@entries, entry => entry.id, @columns, default_sort: "name")
  var is_adding = false

  <Heading title={say(:title)} lead={say(:lead)}>
    if @me.is_secretary {
      <button class="primary" on.click={@is_adding = true}>
        <Icon name={icons.user_plus}/>
        {say(:add)}
      </button>
    }
  </Heading>
  if @me.is_secretary { <Newcomers/> }
  <DataTable table={@table} label={say(:title)} empty={say(:nobody)}>
    view cell(entry, field) {
      match field {
        "name" => <PersonLink id={entry.id} name={entry.name}/>
        "home" => <HomeLabel home={entry.home}/>
        else => "{@table.cell_text(entry, field)}"
      }
    }
  </DataTable>
  if @is_adding { <NewPersonDialog on.close={@is_adding = false}/> }
}
