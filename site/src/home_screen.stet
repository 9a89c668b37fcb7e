// The first screen lists every field that the person may see.
import icons { Icon }
import ../../src/crews
import ../../src/fields { Summary }
import ./crew_screen { StartCrewForm }
import ./layout { Shell }

view HomeScreen() at "/" in Shell {
  live crew = await Server.crews.own()
  live all = await Server.fields.list()

  <title>"Fields"</title>
  <header>
    <hgroup>
      <h1>"Fields"</h1>
      if @crew is some(crew) { <p>{crew.name}</p> }
    </hgroup>
    if @crew is not none {
      <a class="button primary" href="/fields/new"><Icon name={icons.plus}/>"Add a field"</a>
    }
  </header>
  if not @all.is_empty() {
    <FieldCards fields={@all}/>
  } else if @crew is not none {
    <p class="empty">
      "Add the first field that you're cutting, with its owners and their shares."
    </p>
  } else {
    <p class="empty">
      "No fields are shared with you yet. If you drive for a crew or have a share in a crop, give the crew's boss the email address that you joined with."
    </p>
    <StartCrewForm/>
  }
}

view FieldCards(fields: List<Summary>) {
  <div class="field-cards">
    for field in fields { <FieldCard field={field}/> }
  </div>
}

view FieldCard(field: Summary) {
  <a class="card stack field-card" href="/fields/{field.id}" aria-label={field.name}>
    <hgroup><h2>{field.name}</h2><p>"{field.crop.label} · {field.crew}"</p></hgroup>
    <ul>
      for owner in field.owners { <li>"{owner.name} {owner.share}"</li> }
    </ul>
  </a>
}
