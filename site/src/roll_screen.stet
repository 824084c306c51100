// The People screen, which lists everyone on the town's roll.
import icons { Icon }
import messages
import extra/data_table { DataTable, FilterOption }
import ../../src/account
import ../../src/history { Standing }
import ../../src/roll { Home }
import ./common { Heading, HomeLabel, PersonLink }
import ./layout { Shell }
import ./newcomers { Newcomers }
import ./person_forms { NewPersonDialog }
import ./person_record { StandingLabel }

table Say  | text: Literal? {
  title    | `People`
  lead     | `The town''s roll, at home and abroad.`
  add      | `Add a person`
  name     | `Name`
  home     | `Residence`
  today    | `Today`
  credits  | `Posts credited`
  accounts | `Accounts and roles`
  nobody   | `Nobody is on the roll yet.`
}

Say is translated

view RollScreen() at "/roll" in Shell {
  live me = await Server.account.me()
  live members = await Server.history.members()
  live homes = Home.all.map(it => FilterOption { value: it.name, label: common.home_text(it) })
  live standings =
    Standing.all.map(it => FilterOption { value: it.name, label: person_record.standing_text(it) })
  live columns = [
    data_table.column("entry.name", say(:name)),
    data_table.column("entry.home", say(:home), options: @homes),
    data_table.column("standing", say(:today), options: @standings),
    data_table.column("credits", say(:credits)),
  ]
  live table = data_table.table(@members, it => it.entry.id, @columns, default_sort: "entry.name")
  var is_adding = false

  <Heading title={say(:title)} lead={say(:lead)}>
    if @me.is_secretary {
      <a class="button end" href="/people">{say(:accounts)}</a>
      <button class="primary" on.click={@is_adding = true}>
        <Icon name={icons.user_plus}/>
        {say(:add)}
      </button>
    }
  </Heading>
  if @me.is_secretary { <Newcomers/> }
  <DataTable table={@table} label={say(:title)} empty={say(:nobody)}>
    view cell(member, field) {
      match field {
        "entry.name" => <PersonLink id={member.entry.id} name={member.entry.name}/>
        "standing" => <StandingLabel member={member}/>
        "entry.home" => <HomeLabel home={member.entry.home}/>
        else => "{@table.cell_text(member, field)}"
      }
    }
  </DataTable>
  if @is_adding { <NewPersonDialog on.close={@is_adding = false}/> }
}
