// The first screen lists every field that the person may see, unless they've hidden its crew.
import icons { Icon }
import ../../src/crews
import ../../src/fields { Summary }
import ./crew_screen { StartCrewForm }
import ./grain { OwnerName }
import ./hiding_screen { HidingLink }
import ./layout { Shell }

view HomeScreen() at "/" in Shell {
  live crew = await Server.crews.own()
  live all = await Server.fields.list()

  <title>"Fields"</title>
  <header>
    <hgroup>
      <h1>"Fields"</h1>
      if @crew is some(crew) { <p>{crew.name}</p> }
    </hgroup>
    <div class="row">
      <HidingLink/>
      if @crew is not none {
        <a class="button primary" href="/fields/new"><Icon name={icons.plus}/>"Add a field"</a>
      }
    </div>
  </header>
  if not @all.is_empty() {
    <FieldCards title="Being cut" fields={@all.filter(field => not field.is_finished)}/>
    <FieldCards title="Finished" fields={@all.filter(field => field.is_finished)}/>
  } else if @crew is not none {
    <p class="empty">
      "Add the first field that you're cutting, with its owners and their shares."
    </p>
  } else {
    <FirstSteps/>
  }
}

view FirstSteps() {
  <div class="columns">
    <div class="card stack">
      <h2>"Do you drive, or have a share in a crop?"</h2>
      <p class="muted">
        "No fields are shared with you yet, unless you've hidden their crew. Give the crew's boss the email address that you joined with, and your fields will appear here as they're entered."
      </p>
    </div>
    <StartCrewForm/>
  </div>
}

view FieldCards(title: Str, fields: List<Summary>) {
  if fields.is_empty() { return }
  <section aria-label={title}>
    <h2>{title}</h2>
    <div class="field-cards">
      for field in fields { <FieldCard field={field}/> }
    </div>
  </section>
}

view FieldCard(field: Summary) {
  <a class="card field-card" href="/fields/{field.id}" aria-label={field.name}>
    <div>
      <div class="row">
        <h3>{field.name}</h3>
        if field.loads_on_road > 0 {
          <span class="badge warning end">
            <Icon name={icons.truck}/>"{field.loads_on_road} on the road"
          </span>
        }
      </div>
      <p class="muted">
        "{field.crop.label} · {field.loads_weighed.with_noun("load", "loads")} weighed"
      </p>
    </div>
    <ul>
      for position, owner in field.owners {
        <li class.yours={owner.is_you}>
          <span>
            <OwnerName owner={owner} position={position}/>" "
            <span class="muted">{owner.share}</span>
          </span>
          <span class="number">{grain.bushels(owner.weighed, field.crop)}</span>
        </li>
      }
    </ul>
    <div class="news"><News field={field}/></div>
  </a>
}

view News(field: Summary) {
  if field.has_your_load_out {
    <strong>"Enter your ticket"</strong>
  } else if field.taken_for_you.first() is some(load) {
    <span>
      "Load {load.number} is on the road for you, "
      if load.under is some(share_id) {
        "under "<strong>{grain.name_of(field, share_id)}</strong>
      } else {
        "to be split"
      }
    </span>
  } else if not field.is_finished {
    <span>"Next load: "<strong>{field.owners[field.next_owner].name}</strong></span>
  } else {
    owed = field.owners.sum(owner => max(0, -owner.gap()))
    <span>
      if field.loads_on_road > 0 {
        "Waiting for tickets"
      } else if owed == 0 {
        "Everyone is even"
      } else {
        "{grain.pounds(owed)} to even up"
      }
    </span>
  }
}
