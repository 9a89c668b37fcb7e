// The inputs for a scale ticket.
import editing { Draft }
import ../../share/dividing
import ../../src/board { ListedLoad }
import ../../src/fields { Summary }
import ../../src/ticket { SplitLine, Ticket }
import ./grain
import ./layout { Input }

// The lines that a form last suggested, and those that its ticket had saved at the time.
data Suggestion { lines: List<SplitLine>, saved_then: List<SplitLine> }

// Someone else's save can bring its pounds into a form with no keystroke, so this goes by what the
// lines say. If they've saved the very pounds that were suggested, those are real too.
fn Suggestion.is_showing(self, shown: [SplitLine], saved: [SplitLine]) -> Bool {
  have_same_pounds(shown, @lines)
    and (have_same_pounds(saved, @saved_then) or not have_same_pounds(saved, @lines))
}

// A saved split gains a line of no pounds whenever the field gains an owner.
fn have_same_pounds(one: [SplitLine], other: [SplitLine]) -> Bool {
  one.all(it => it.pounds == 0 or other.has(it)) and other.all(it => it.pounds == 0 or one.has(it))
}

// `load` is the one that the ticket is for, unless that was missed.
pub view TicketInputs(field: Summary, load: read ListedLoad?, edit draft: Draft<Ticket>) {
  var suggestion: Suggestion? = none
  live saved = load?.ticket.split else []
  live is_suggested = @suggestion is some(made)
    and @draft.split.value() is some(shown)
    and made.is_showing(shown, @saved)

  // Pounds that were typed or saved are the elevator's, so nothing replaces them unasked.
  live has_real_split = not @draft.split.is_empty() and not @is_suggested

  fn update_suggestion() {
    if not @draft.under.is_on() and not @has_real_split { suggest_split() }
  }

  fn suggest_split() {
    if @draft.pounds.value() is some(pounds) { suggest(split_for(field, load, pounds)) }
  }

  fn suggest(take lines: List<SplitLine>) {
    @draft.split.set(lines)
    @suggestion = Suggestion { lines, saved_then: @saved }
  }

  fn follow_name() {
    if not @draft.under.is_on() { return update_suggestion() }

    // A draft is read whole, so a line that's now hidden would stop the form if it didn't fit.
    for i in 0..@draft.split.size {
      if @draft.split[i].pounds.value() is none { @draft.split[i].pounds.set(0) }
    }
  }

  <div class="input-pair">
    <Input
      label="Net weight (lb)"
      inputmode="numeric"
      value={edit @draft.pounds}
      on.input={update_suggestion()}
      required
    />
    <Input label="Ticket number" placeholder="Optional" value={edit @draft.number}/>
  </div>
  if load is some(known)
      and @draft.pounds.value() is some(typed)
      and is_far_from_estimate(known, typed) {
    <p class="alert warning">
      "That's far from the estimate. Check that it's the net weight, in pounds."
    </p>
  }
  <label>
    "Name on the ticket"
    <select value={edit @draft.under} on.change={follow_name()}>
      for owner in field.owners { <option value="{owner.id}">{owner.name}</option> }
      <option value="">"Split between owners"</option>
    </select>
  </label>
  if not @draft.under.is_on() {
    // A suggestion may have been read out already, so it doesn't follow the field by itself.
    if @is_suggested and @draft.split.value() is some(suggested) {
      due = split_for(field, load, @draft.pounds.value() else suggested.sum(line => line.pounds))
      if due != suggested {
        <NewSplit field={field} lines={due} on.accept={suggest(due)}/>
      }
    }
    for i, line in @draft.split {
      name = grain.name_of(field, line.share_id.value() else continue)
      <Input
        label="Pounds for {name}"
        inputmode="numeric"
        value={edit @draft.split[i].pounds}
        on.input={@suggestion = none}
        required
      />
    }
    if @has_real_split {
      <button type="button" on.click={suggest_split()}>"Suggest a split instead"</button>
    }
  }
}

view NewSplit(field: Summary, lines: List<SplitLine>, on.accept) {
  <div class="alert warning new-split" role="alert">
    <p><strong>"The split below is out of date. "</strong>"It should now be:"</p>
    <ul>
      for line in lines {
        <li>
          "{grain.name_of(field, line.share_id)} "<strong>{grain.pounds(line.pounds)}</strong>
        </li>
      }
    </ul>
    <button type="button" on.click={on.accept()}>"Use the new split"</button>
  </div>
}

// How `load` would be split as the field stands now, if it were the last and weighed `pounds`.
fn split_for(field: Summary, load: read ListedLoad?, pounds: Size) -> List<SplitLine> {
  split = dividing.split_last_load(grain.stakes_without(field, load), pounds)
  List.filled_by(split.size, i => SplitLine { share_id: field.owners[i].id, pounds: split[i] })
}

// This catches a missing digit, bushels for pounds, and most gross weights.
fn is_far_from_estimate(load: ListedLoad, typed: Int) -> Bool {
  load.status is :on_road and (typed - load.ticket.pounds).abs() * 3 > load.ticket.pounds
}
