// The dialogs that the list of loads opens.
import editing { Draft }
import widgets/dialog { Dialog }
import ../../src/board { ListedLoad }
import ../../src/fields { Summary }
import ../../src/ticket { Ticket }
import ../../src/weighing
import ./layout { Input }
import ./ticket_forms { CancelButton, WeighForm }
import ./ticket_inputs { TicketInputs }

pub view LoadDialog(field: Summary, load: ListedLoad, on.close) {
  <Dialog aria-label="Load {load.number}" on.close={on.close()}>
    <div class="stack">
      <hgroup><h2>"Load {load.number}"</h2><p>"Driven by {load.driver}"</p></hgroup>
      if load.allowed.has(:weigh) {
        <WeighForm field={field} load={load} key={load.number} on.save={on.close()}/>
      } else {
        <CorrectionForm field={field} load={load} key={load.number} on.save={on.close()}/>
      }
      <div class="row">
        if load.allowed.has(:cancel) { <CancelButton field={field} load={load}/> }
        <button class="end" on.click={on.close()}>"Close"</button>
      </div>
    </div>
  </Dialog>
}

view CorrectionForm(field: Summary, load: ListedLoad, on.save) {
  var draft = Draft.of(load.ticket)

  <form
    edits={edit @draft}
    key={load.number}
    on.submit={
      await Server.weighing.correct(field.id, load.number, form)
      await on.save()
    }
  >
    <TicketInputs field={field} load={load} draft={edit @draft}/>
    <button class="primary big-button">"Save correction"</button>
  </form>
}

pub view MissedTicketDialog(field: Summary, on.close) {
  var draft = Draft<Ticket>.blank().preset((edit new) => new.under.set(field.owners[0].id))

  <Dialog aria-label="Add a missed ticket" on.close={on.close()}>
    <form
      edits={edit @draft}
      key={field.id}
      on.submit={
        await Server.weighing.add_missed(field.id, form)
        await on.close()
      }
    >
      <hgroup>
        <h2>"Add a missed ticket"</h2>
        <p>
          "This is for a load that isn't in the list. If it's listed as on the road, enter its ticket there instead."
        </p>
      </hgroup>
      <TicketInputs field={field} load={none} draft={edit @draft}/>
      <fieldset name="driver">
        if field.may_manage { <Input label="Driver, if not you" name="driver"/> }
      </fieldset>
      <footer>
        <button type="button" on.click={on.close()}>"Close"</button>
        <button class="primary">"Add ticket"</button>
      </footer>
    </form>
  </Dialog>
}
