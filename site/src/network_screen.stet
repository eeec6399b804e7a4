// The network as the dispatcher has listed it.
import ../../src/account
import ../../src/wires
import ./layout { Shell }
import ./section_table { SectionTable }

view NetworkScreen() at "/" in Shell {
  live network = await Server.wires.whole_network()
  live is_dispatcher = await Server.account.is_dispatcher()

  <title>"Network"</title>
  <h1>"Network"</h1>
  <SectionTable network={@network} may_change={@is_dispatcher}/>
}
