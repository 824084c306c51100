// The first screen.
import messages
import ../../src/account
import ./layout { Shell }

table Say           | text: Literal? {
  hello(name: Text) | `Hello, {name}`
}

Say is translated

view HomeScreen() at "/" in Shell {
  live name = await Server.account.my_name()

  <h1>{say(:hello(@name))}</h1>
}
