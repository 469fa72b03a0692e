// The first screen.
import router
import ../../src/home
import ./layout { Shell }

view HomeScreen() at "/" in Shell {
  live me = await Server.home.me()

  if @me.is_cook {
    <h1>"Your kitchen"</h1>
  } else {
    <h1>"Hello, {@me.name}"</h1>
    <button
      on.click={
        await Server.home.set_up_kitchen()
        router.push("/shelves")
      }
    >
      "Set up my kitchen"
    </button>
  }
}
