// One field, as its crew and its owners see it.
import icons { Icon }
import ../../src/fields
import ./layout { Shell }

view FieldScreen(id: Text) at "/fields/{id}" in Shell {
  live field = await Server.fields.summary(id)

  <title>{@field.name}</title>
  <header>
    <hgroup><h1>{@field.name}</h1><p>"{@field.crop.label} · {@field.crew}"</p></hgroup>
    if @field.may_manage {
      <a class="button ghost" href="/fields/{id}/edit"><Icon name={icons.pencil}/>"Edit"</a>
    }
  </header>
  <ul class="list">
    for owner in @field.owners { <li class="owner-name">"{owner.name} {owner.share}"</li> }
  </ul>
}
