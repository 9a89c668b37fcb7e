// The first screen.
import ../../src/crews
import ./crew_screen { StartCrewForm }
import ./layout { Shell }

view HomeScreen() at "/" in Shell {
  live crew = await Server.crews.own()

  <title>"Fields"</title>
  <header>
    <hgroup>
      <h1>"Fields"</h1>
      if @crew is some(crew) { <p>{crew.name}</p> }
    </hgroup>
  </header>
  if @crew is none { <StartCrewForm/> }
}
