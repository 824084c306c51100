// The first screen.
import messages
import ../../src/account
import ../../src/town
import ./layout { Shell }

table Say           | text: Literal? {
  hello(name: Text) | `Hello, {name}`
}

Say is translated

view HomeScreen() at "/" in Shell {
  live me = await Server.account.me()
  live _decisions = await Server.town.decisions()

  <h1>{say(:hello(@me.name))}</h1>
}
