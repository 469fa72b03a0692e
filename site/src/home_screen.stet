// The first screen. For a cook that's her report, so that she hears it with no further step.
import ../../src/home
import ../../src/visiting
import ./hosts_screen { HostList }
import ./layout { Shell }

view HomeScreen() at "/" in Shell {
  live me = await Server.home.me()
  live hosts = await Server.visiting.hosts()

  if @me.is_cook {
    <h1>"Your kitchen"</h1>
  } else {
    <HostList hosts={@hosts} is_cook={false}/>
  }
}
