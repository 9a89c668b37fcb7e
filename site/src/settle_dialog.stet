// The form with which the boss records a settlement.
import editing { Draft }
import widgets/dialog { Dialog }
import ../../src/fields { Summary }
import ../../src/settling { Transfer }
import ./grain
import ./layout { Input }

// `line` is the line of what's owed that the form starts from.
pub view SettleDialog(field: Summary, line: Transfer, on.close) {
  var draft = Draft<Transfer>.blank().preset((edit new) => new.set(line))

  <Dialog aria-label="Record a settlement" on.close={on.close()}>
    <form
      edits={edit @draft}
      key="{field.id} {line.debtor} {line.creditor} {line.pounds}"
      on.submit={
        await Server.settling.pay(field.id, form)
        await on.close()
      }
    >
      <hgroup>
        <h2>"Record a settlement"</h2>
        <p>"It changes who is over or short, and leaves the tickets as they are."</p>
      </hgroup>
      <div class="input-pair">
        <OwnerSelect label="Owed by" field={field} is_over={true} chosen={edit @draft.debtor}/>
        <OwnerSelect label="Owed to" field={field} is_over={false} chosen={edit @draft.creditor}/>
      </div>
      <Input label="Pounds" inputmode="numeric" value={edit @draft.pounds} required/>
      <Input label="Note" name="note" placeholder="Optional"/>
      <footer>
        <button type="button" on.click={on.close()}>"Close"</button>
        <button class="primary">"Save settlement"</button>
      </footer>
    </form>
  </Dialog>
}

// Offers the owners who are over, or those who are short. One who is chosen stays, even if another
// screen evens them up, so that the server can say why it refuses.
view OwnerSelect(label: Str, field: Summary, is_over: Bool, edit chosen: Draft<Int>) {
  <div>
    <label>
      {label}
      <select value={edit @chosen}>
        for owner in field.owners {
          over = owner.stake.pounds - owner.fair_share
          if (if is_over { over > 0 } else { over < 0 }) or owner.id == @chosen.value() {
            <option value="{owner.id}">{owner.name}</option>
          }
        }
      </select>
    </label>
    if field.owners.first_where(it => it.id == @chosen.value()) is some(owner) {
      <small class="muted">{grain.balance(owner.stake.pounds - owner.fair_share)}</small>
    }
  </div>
}
