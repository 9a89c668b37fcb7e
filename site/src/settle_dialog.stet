// The form with which the boss records a settlement.
import editing { Draft }
import widgets/dialog { Dialog }
import ../../src/fields { Summary }
import ../../src/settling { Transfer }
import ./grain
import ./layout { Input }

type How = paid | carried

// `line` is the line of what's owed that the form starts from.
pub view SettleDialog(field: Summary, line: Transfer, on.close) {
  var draft = Draft<Transfer>.blank().preset((edit new) => new.set(line))
  var how = How.paid

  <Dialog aria-label="Record a settlement" on.close={on.close()}>
    <form
      edits={edit @draft}
      key="{field.id} {line.debtor} {line.creditor} {line.pounds}"
      on.submit={
        if @how is :carried {
          await Server.settling.carry(field.id, form)
        } else {
          await Server.settling.pay(field.id, form)
        }

        await on.close()
      }
    >
      <hgroup>
        <h2>"Record a settlement"</h2>
        <p>"It changes who is over or short, and leaves the tickets as they are."</p>
      </hgroup>
      <div class="input-pair">
        <OwnerSelect label="Owed by" field={field} is_over={true} chosen={edit @draft.debtor}/>
        <OwnerSelect label="Owed to" field={field} is_over={false} chosen={edit @draft.creditor}/>
      </div>
      <Input label="Pounds" inputmode="numeric" value={edit @draft.pounds} required/>
      <label>
        "How"
        <select value={edit @how}>
          <option value="paid">"Paid, at the elevator or in cash"</option>
          <option value="carried">"Carried to another field"</option>
        </select>
      </label>
      <fieldset name="note">
        if @how is :paid { <Input label="Note" name="note" placeholder="Optional"/> }
      </fieldset>
      <fieldset name="to_id">
        if @how is :carried
            and @draft.debtor.value() is some(debtor)
            and @draft.creditor.value() is some(creditor) {
          <DestinationSelect field_id={field.id} debtor={debtor} creditor={creditor}/>
        }
      </fieldset>
      <footer>
        <button type="button" on.click={on.close()}>"Close"</button>
        <button class="primary">"Save settlement"</button>
      </footer>
    </form>
  </Dialog>
}

// Offers the owners who are over, or those who are short. One who is chosen stays, even if another
// screen evens them up, so that the server can say why it refuses.
view OwnerSelect(label: Str, field: Summary, is_over: Bool, edit chosen: Draft<Int>) {
  <div>
    <label>
      {label}
      <select value={edit @chosen}>
        for owner in field.owners {
          is_offered = if is_over { owner.gap() > 0 } else { owner.gap() < 0 }
          if is_offered or owner.id == @chosen.value() {
            <option value="{owner.id}">{owner.name}</option>
          }
        }
      </select>
    </label>
    if field.owners.first_where(it => it.id == @chosen.value()) is some(owner) {
      <small class="muted">{grain.balance(owner.gap())}</small>
    }
  </div>
}

view DestinationSelect(field_id: Text, debtor: Int, creditor: Int) {
  live offered = Server.settling.destinations(field_id, debtor, creditor)

  <div>
    <label>
      "Carry to"
      <select name="to_id" required>
        <option value="">"Choose a field"</option>
        for other in @offered else [] { <option value={other.id}>{other.name}</option> }
      </select>
    </label>
    <small class="muted">
      if @offered is some([]) { "You have no such field yet. " }
      "It has to be unfinished, with the same crop and both of these owners."
    </small>
  </div>
}
