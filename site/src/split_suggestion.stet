// When the split in a ticket's form is a suggestion, and what may replace it.
//
// A split starts as a suggestion, which follows the net weight. Once any of its pounds are typed or
// saved it's real, and stays until the person asks for a new suggestion. Nothing that happens to
// the field changes a suggestion, since its pounds may have been read out at the scale.
//
// Below, `latest` is the suggestion that the form last showed, unless pounds have been typed since.
// `load` is the one that the ticket is for, unless that was missed.
//
// These only answer, and leave it to the form to change its draft. If a field's handler so much
// as passed the draft to be edited, a reload wouldn't put back what was typed in that field.
import editing { Draft }
import ../../share/dividing
import ../../src/board { ListedLoad }
import ../../src/fields { Summary }
import ../../src/ticket { SplitLine, Ticket }
import ./grain

// The lines to suggest, and those that the ticket had saved at the time.
pub type Suggestion { pub readonly lines: List<SplitLine>, saved_then: List<SplitLine> }

// ## Whether a split is real

// Pounds that were typed or saved are the elevator's, so nothing replaces them unasked.
pub fn is_real(latest: Suggestion?, draft: Draft<Ticket>, load: read ListedLoad?) -> Bool {
  not draft.split.is_empty() and suggested_lines(latest, draft, load) is none
}

// The form's lines, if they're still a suggestion. Someone else's save can bring its pounds into a
// form with no keystroke, so this goes by what the lines say.
fn suggested_lines(
  latest: Suggestion?,
  draft: Draft<Ticket>,
  load: read ListedLoad?,
) -> List<SplitLine>? {
  (made, shown, saved) = (try latest, try draft.split.value(), load?.ticket.split else [])
  if not have_same_pounds(shown, made.lines) { return none }

  // If they've saved the very pounds that were suggested, those are real too.
  is_saved_anew = not have_same_pounds(saved, made.saved_then)
  if is_saved_anew and have_same_pounds(saved, made.lines) { none } else { shown }
}

// A saved split gains a line of no pounds whenever the field gains an owner.
fn have_same_pounds(one: [SplitLine], other: [SplitLine]) -> Bool {
  one.all(it => it.pounds == 0 or other.has(it)) and other.all(it => it.pounds == 0 or one.has(it))
}

// ## What to suggest

// What to show when the person asks. It's none if the net weight can't be read.
pub fn asked_for(draft: Draft<Ticket>, field: Summary, load: read ListedLoad?) -> Suggestion? {
  for_weight(field, load, try draft.pounds.value())
}

// What to show once the net weight or the name has changed. It's none if the form should stay.
pub fn unasked(
  latest: Suggestion?,
  draft: Draft<Ticket>,
  field: Summary,
  load: read ListedLoad?,
) -> Suggestion? {
  if draft.under.is_on() or is_real(latest, draft, load) { return none }
  asked_for(draft, field, load)
}

// What to offer in a notice, if the form's suggestion is out of date.
pub fn newer(
  latest: Suggestion?,
  draft: Draft<Ticket>,
  field: Summary,
  load: read ListedLoad?,
) -> Suggestion? {
  shown = try suggested_lines(latest, draft, load)
  due = for_weight(field, load, draft.pounds.value() else shown.sum(line => line.pounds))
  if due.lines != shown { due } else { none }
}

// How `load` would be split as the field stands now, if it were the last and weighed `pounds`.
fn for_weight(field: Summary, load: read ListedLoad?, pounds: Size) -> Suggestion {
  split = dividing.split_last_load(grain.stakes_without(field, load), pounds)
  lines =
    List.filled_by(split.size, i => SplitLine { share_id: field.owners[i].id, pounds: split[i] })
  Suggestion { lines, saved_then: load?.ticket.split else [] }
}
