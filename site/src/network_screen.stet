// The network as the dispatcher has listed it.
import ../../src/account
import ../../src/wires
import ./layout { Shell }
import ./section_table { SectionTable }

view NetworkScreen() at "/" in Shell {
  live network = await Server.wires.whole_network()
  live me = await Server.account.me()

  <title>"Network"</title>
  <h1>"Network"</h1>
  <SectionTable network={@network} may_change={@me.is_dispatcher}/>
}
