// One field, as its crew and its owners see it.
import icons { Icon }
import ../../src/board
import ../../src/fields { Summary }
import ./grain
import ./layout { Shell }
import ./load_table { LoadTable }
import ./next_load { NextLoad }
import ./own_load { OwnLoad }
import ./standings { Standings }

view FieldScreen(id: Text) at "/fields/{id}" in Shell {
  live board = await Server.board.get(id)
  live field = @board.field

  <title>{@field.name}</title>
  <header>
    <hgroup><h1>{@field.name}</h1><p>"{@field.crop.label} · {@field.crew}"</p></hgroup>
    if @field.may_manage {
      <a class="button ghost" href="/fields/{id}/edit"><Icon name={icons.pencil}/>"Edit"</a>
    }
  </header>
  <div class="panels">
    <div class="stack">
      for load in @board.loads if load.is_yours and load.status is :on_road {
        <OwnLoad field={@field} load={load}/>
      }

      // A driver who has a load out sees only that load's name, so as not to give the wrong one.
      if @board.may_take or not @field.may_haul { <NextLoad board={@board}/> }
    </div>
    <div class="stack">
      <Standings field={@field} loads={@board.loads}/>
    </div>
  </div>
  <FieldTotals field={@field}/>
  <LoadTable board={@board}/>
}

view FieldTotals(field: Summary) {
  live weighed = field.owners.sum(owner => owner.weighed)

  <dl class="stats">
    <div><dt>"Weighed"</dt><dd>{grain.pounds(@weighed)}</dd></div>
    <div>
      <dt>"At {field.crop.pounds_per_bushel} lb a bushel"</dt>
      <dd>{grain.bushels(@weighed, field.crop)}</dd>
    </div>
    <div><dt>"Loads weighed"</dt><dd>"{field.loads_weighed}"</dd></div>
    <div><dt>"On the road"</dt><dd>"{field.loads_on_road}"</dd></div>
  </dl>
}
