// The inputs for a scale ticket. split_suggestion.stet decides when its split is a suggestion.
import editing { Draft }
import ../../src/board { ListedLoad }
import ../../src/fields { Summary }
import ../../src/ticket { SplitLine, Ticket }
import ./grain
import ./layout { Input }
import ./split_suggestion { Suggestion }

// `load` is the one that the ticket is for, unless that was missed.
pub view TicketInputs(field: Summary, load: read ListedLoad?, edit draft: Draft<Ticket>) {
  var latest: Suggestion? = none

  fn show(take offered: Suggestion?) {
    suggestion = offered else return
    @draft.split.set(suggestion.lines)
    @latest = suggestion
  }

  fn follow_net_weight() { show(split_suggestion.unasked(@latest, @draft, field, load)) }

  // A draft is read whole, so a line that's hidden would stop the form if it didn't fit.
  fn mend_hidden_lines() {
    for i in 0..@draft.split.size {
      if @draft.split[i].pounds.value() is none { @draft.split[i].pounds.set(0) }
    }
  }

  <div class="input-pair">
    <Input
      label="Net weight (lb)"
      inputmode="numeric"
      value={edit @draft.pounds}
      on.input={follow_net_weight()}
      required
    />
    <Input label="Ticket number" placeholder="Optional" value={edit @draft.number}/>
  </div>
  if load is some(known)
      and @draft.pounds.value() is some(typed)
      and is_far_from_estimate(known, typed) {
    <p class="alert warning">
      "That's far from the estimate. Check that it's the net weight, in pounds."
    </p>
  }
  <label>
    "Name on the ticket"
    <select
      value={edit @draft.under}
      on.change={if @draft.under.is_on() { mend_hidden_lines() } else { follow_net_weight() }}
    >
      for owner in field.owners { <option value="{owner.id}">{owner.name}</option> }
      <option value="">"Split between owners"</option>
    </select>
  </label>
  if not @draft.under.is_on() {
    if split_suggestion.newer(@latest, @draft, field, load) is some(due) {
      <NewSplit field={field} lines={due.lines} on.accept={show(due)}/>
    }
    for i, line in @draft.split {
      name = grain.name_of(field, line.share_id.value() else continue)
      <Input
        label="Pounds for {name}"
        inputmode="numeric"
        value={edit @draft.split[i].pounds}
        on.input={@latest = none}
        required
      />
    }
    if split_suggestion.is_real(@latest, @draft, load) {
      <button type="button" on.click={show(split_suggestion.asked_for(@draft, field, load))}>
        "Suggest a split instead"
      </button>
    }
  }
}

view NewSplit(field: Summary, lines: List<SplitLine>, on.accept) {
  <div class="alert warning new-split" role="alert">
    <p><strong>"The split below is out of date. "</strong>"It should now be:"</p>
    <ul>
      for line in lines {
        <li>
          "{grain.name_of(field, line.share_id)} "<strong>{grain.pounds(line.pounds)}</strong>
        </li>
      }
    </ul>
    <button type="button" on.click={on.accept()}>"Use the new split"</button>
  </div>
}

// This catches a missing digit, bushels for pounds, and most gross weights.
fn is_far_from_estimate(load: ListedLoad, typed: Int) -> Bool {
  load.status is :on_road and (typed - load.ticket.pounds).abs() * 3 > load.ticket.pounds
}
