// The crew that someone runs, and those that they drive for.
import avatar { Avatar }
import editing { Draft }
import widgets/dialog
import widgets/toasts
import ../../src/crews { Driver, Employer, OwnCrew }
import ./hiding_screen { HidingLink }
import ./layout { Input, Shell }

view CrewScreen() at "/crew" in Shell {
  live crew = await Server.crews.own()
  live employers = await Server.crews.employers()

  <title>"Crew"</title>
  <header><h1>{@crew?.name else "Crew"}</h1><HidingLink/></header>
  if not @employers.is_empty() {
    <section>
      <h2>"You drive for"</h2>
      <ul class="list">
        for employer in @employers { <EmployerRow employer={employer}/> }
      </ul>
    </section>
  }
  if @crew is some(crew) { <Roster crew={crew}/> } else { <StartCrewForm/> }
}

pub view StartCrewForm() {
  <form class="card" on.submit={await Server.crews.start(form)}>
    <h2>"Do you run a crew?"</h2>
    <p class="muted">"Name it, and then add your drivers and the fields that you're cutting."</p>
    <Input label="Crew name" name="name" required/>
    <button class="primary">"Start my crew"</button>
  </form>
}

view Roster(crew: OwnCrew) {
  <div class="columns">
    <section class="wide">
      <h2>"Drivers"</h2>
      if crew.drivers.is_empty() {
        <p class="empty">"You have no drivers yet. You can take loads yourself meanwhile."</p>
      }
      <ul class="list drivers">
        for driver in crew.drivers { <DriverRow driver={driver}/> }
      </ul>
    </section>
    <div class="stack">
      <NewDriverForm/>
      <RenameForm name={crew.name}/>
    </div>
  </div>
}

view DriverRow(driver: Driver) {
  fn remove() {
    detail =
      "They'll stop seeing your fields. Their loads stay, and you can weigh any that are out."
    if await dialog.confirm(
      "Remove {driver.name}?",
      detail,
      accept: "Remove driver",
      is_destructive: true,
    ) {
      await Server.crews.remove_driver(driver.email)
    }
  }

  <li>
    <Avatar name={driver.name}/>
    <div><span>{driver.name}</span> <small>{driver.email}</small></div>
    <button class="ghost" aria-label="Remove {driver.name}" on.click={await remove()}>
      "Remove"
    </button>
  </li>
}

view EmployerRow(employer: Employer) {
  fn leave() {
    detail = "You'll stop seeing its fields, unless you have a share in them."
    if await dialog.confirm(
      "Leave {employer.name}?",
      detail,
      accept: "Leave crew",
      is_destructive: true,
    ) {
      await Server.crews.leave(employer.id)
    }
  }

  <li>
    <div>{employer.name}</div>
    <button class="ghost" aria-label="Leave {employer.name}" on.click={await leave()}>
      "Leave"
    </button>
  </li>
}

view NewDriverForm() {
  <form
    class="card"
    on.submit={
      await Server.crews.add_driver(form)
      form.reset()
    }
  >
    <h2>"Add a driver"</h2>
    <Input label="Driver's name" name="name" required autocomplete="off"/>
    <Input label="Driver's email" name="email" type="email" required autocomplete="off"/>
    <p class="muted">"They'll see your fields once they have an account here with that address."</p>
    <button class="primary">"Add driver"</button>
  </form>
}

view RenameForm(name: crews.Name) {
  var draft = Draft.of(name)

  <form
    class="card"
    edits={edit @draft}
    key={1}
    on.submit={
      await Server.crews.rename(form)
      toasts.show("Your crew has been renamed.", kind: :success)
    }
  >
    <Input label="Crew name" value={edit @draft} required/>
    <button>"Rename"</button>
  </form>
}
