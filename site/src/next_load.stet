// Whose load is next, and the button with which a driver takes it.
import icons { Icon }
import widgets/toasts
import ../../src/board { Board }
import ../../src/estimate
import ../../src/field { Weight }
import ../../src/fields { Summary }
import ../../src/finishing
import ../../src/hauling
import ../../src/crews { Name }
import ./grain
import ./layout { Input }

pub view NextLoad(board: Board) {
  live next = board.field.owners[board.field.next_owner]

  <div class="card stack next-load {grain.color(board.field.next_owner)}">
    <hgroup>
      <p class="eyebrow">"The next load goes to"</p>
      <h2 class="big-name">{@next.name}</h2>
    </hgroup>
    if board.may_take { <TakeForm board={board}/> }
  </div>
}

// Takes the place of NextLoad once there are no more.
pub view Finished(field: Summary) {
  <div class="card stack">
    <hgroup>
      <h2>"This field is finished"</h2>
      if field.loads_on_road > 0 {
        <p>"Its totals are waiting for {field.loads_on_road.with_noun("ticket", "tickets")}."</p>
      } else {
        <p>"Every ticket is in."</p>
      }
    </hgroup>
    if field.may_manage {
      <button on.click={await Server.finishing.set_finished(field.id, false)}>
        "Reopen field"
      </button>
    }
  </div>
}

view TakeForm(board: Board) {
  var typed_driver = ""

  fn take_load(estimate: Weight?, driver: Name?, is_last: Bool) {
    // The boss may press before the suggestion has come.
    pounds = estimate else await Server.estimate.for_driver(board.field.id, driver)
    if is_last {
      return await Server.finishing.take_last(board.field.id, pounds, driver)
    }

    expected = board.field.owners[board.field.next_owner].id
    given = await Server.hauling.take_next(board.field.id, pounds, driver)
    if given != expected {
      toasts.show(
        "The totals had just changed, so your load has a different name.",
        kind: :warning,
        duration: 20s,
      )
    }
  }

  <form
    on.submit={
      // allow(unchecked-edit): The estimate is only a suggestion, and this adds a new load.
      await take_load(form)
      form.reset()
      @typed_driver = ""
    }
  >
    <div class="input-pair">
      if board.field.may_manage {
        <BossEstimate board={board} driver={Name.of(@typed_driver)}/>
      } else {
        <EstimateInput suggestion={board.estimate}/>
      }
      <fieldset name="driver">
        if board.field.may_manage {
          <Input label="Driver, if not you" name="driver" on.input={@typed_driver = value}/>
        }
      </fieldset>
    </div>
    <label>
      <input type="checkbox" name="is_last"/>"This is the field's last load, so split it"
    </label>
    <button class="primary big-button"><Icon name={icons.truck}/>"Take this load"</button>
  </form>
}

// This is blank until the server has answered, so another truck's weight is never left showing.
view BossEstimate(board: Board, driver: Name?) {
  live named = Server.estimate.for_driver(board.field.id, driver)

  <EstimateInput suggestion={if driver is none { some(board.estimate) } else { @named }}/>
}

// A field follows its default until something is typed in it.
view EstimateInput(suggestion: Weight?) {
  <Input
    label="Estimate (lb)"
    name="estimate"
    inputmode="numeric"
    value={suggestion}
    required={suggestion is not none}
  />
}
