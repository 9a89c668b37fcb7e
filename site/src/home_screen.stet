// The first screen.
import ../../src/crews
import ./layout { Input, Shell }

view HomeScreen() at "/" in Shell {
  live crew_name = await Server.crews.own_name()

  <title>"Fields"</title>
  <header>
    <hgroup>
      <h1>"Fields"</h1>
      if @crew_name is some(name) { <p>{name}</p> }
    </hgroup>
  </header>
  if @crew_name is none { <StartCrewForm/> }
}

view StartCrewForm() {
  <form class="card" on.submit={await Server.crews.start(form)}>
    <h2>"Do you run a crew?"</h2>
    <p class="muted">"Name it, and then add your drivers and the fields that you're cutting."</p>
    <Input label="Crew name" name="name" required/>
    <button class="primary">"Start my crew"</button>
  </form>
}
