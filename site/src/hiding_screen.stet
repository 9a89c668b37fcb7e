// Where someone hides a crew, or shows it again. It fetches no fields, so it opens however many
// there are.
import icons { Icon }
import ../../src/hiding { ListedCrew }
import ./layout { Shell }

view HidingScreen() at "/crews" in Shell {
  live crews = await Server.hiding.crews()

  <title>"Hide or show crews"</title>
  <hgroup>
    <h1>"Hide or show crews"</h1>
    <p>
      "A hidden crew's fields stay off your Fields screen. You keep your shares, and its boss isn't told."
    </p>
  </hgroup>
  if @crews.is_empty() {
    <p class="empty">"You don't drive for anyone else's crew, or have a share with one."</p>
  }
  <ul class="list crews">
    for crew in @crews { <CrewRow crew={crew}/> }
  </ul>
}

view CrewRow(crew: ListedCrew) {
  verb = if crew.is_hidden { "Show" } else { "Hide" }

  <li>
    <div>
      <span>{crew.name}</span>
      <small>"Run by {crew.boss} · {crew.field_count.with_noun("field", "fields")}"</small>
    </div>
    if crew.is_hidden { <span class="badge">"Hidden"</span> }
    <button
      aria-label="{verb} {crew.name}, run by {crew.boss}"
      on.click={await Server.hiding.set_hidden(crew.id, not crew.is_hidden)}
    >
      {verb}
    </button>
  </li>
}

pub view HidingLink() {
  <a class="button ghost" href="/crews"><Icon name={icons.eye_off}/>"Hide or show crews"</a>
}
