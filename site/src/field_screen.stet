// One field, as its crew and its owners see it.
import icons { Icon }
import widgets/dialog
import ../../src/board
import ../../src/fields { Summary }
import ./grain
import ./last_load { LastLoad }
import ./layout { Shell }
import ./load_table { LoadTable }
import ./next_load { Finished, NextLoad }
import ./owed { Owed }
import ./own_load { OwnLoad }
import ./settlement_table { SettlementTable }
import ./standings { Standings }
import ./trucks_out { TrucksOut }
import ../../src/finishing

view FieldScreen(id: Text) at "/fields/{id}" in Shell {
  live board = await Server.board.get(id)
  live field = @board.field

  <title>{@field.name}</title>
  <header>
    <hgroup><h1>{@field.name}</h1><p>"{@field.crop.label} · {@field.crew}"</p></hgroup>
    if @field.may_manage { <BossButtons field={@field}/> }
  </header>
  <div class="panels">
    <div class="stack">
      for load in @board.loads if grain.is_in_your_truck(@field, load) {
        <OwnLoad field={@field} load={load} is_last={load.number == @board.last_load}/>
      }

      // A driver who has a load out isn't shown the next name, so as not to give the wrong one.
      if @field.is_finished {
        <Finished field={@field}/>
      } else if @board.may_take or not @field.may_haul {
        <NextLoad board={@board}/>
      }
      <Owed board={@board}/>
      <TrucksOut board={@board}/>
      <div class="card field-totals"><FieldTotals field={@field}/></div>
    </div>
    <div class="stack">
      <Standings field={@field} loads={@board.loads} year_totals={@board.year_totals}/>
      <LastLoad board={@board}/>
    </div>
  </div>
  if not @board.settlements.is_empty() { <SettlementTable board={@board}/> }
  <LoadTable board={@board}/>
}

view BossButtons(field: Summary) {
  fn finish() {
    detail = "Drivers won't be able to take more loads from it, but can still enter their tickets."
    if await dialog.confirm("Finish {field.name}?", detail, accept: "Finish") {
      await Server.finishing.set_finished(field.id, true)
    }
  }

  <div class="row">
    <a class="button ghost" href="/fields/{field.id}/edit"><Icon name={icons.pencil}/>"Edit"</a>
    <a class="button ghost" href="/fields/new?like={field.id}" aria-label="Copy to a new field">
      <Icon name={icons.copy_plus}/>"Copy"
    </a>
    if not field.is_finished {
      <button class="ghost" on.click={await finish()}>
        <Icon name={icons.flag}/>"Finish field"
      </button>
    }
  </div>
}

view FieldTotals(field: Summary) {
  live weighed = field.owners.sum(owner => owner.weighed)

  <dl class="stats">
    <div><dt>"Weighed"</dt><dd>{grain.pounds(@weighed)}</dd></div>
    <div>
      <dt>"At {field.crop.pounds_per_bushel} lb a bushel"</dt>
      <dd>{grain.bushels(@weighed, field.crop)}</dd>
    </div>
    <div><dt>"Loads weighed"</dt><dd>"{field.loads_weighed}"</dd></div>
    <div><dt>"On the road"</dt><dd>"{field.loads_on_road}"</dd></div>
  </dl>
}
