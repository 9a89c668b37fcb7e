// The forms that enter a ticket.
import calls
import editing { Draft }
import widgets/dialog
import widgets/toasts
import ../../src/board { ListedLoad }
import ../../src/fields { Summary }
import ../../src/ticket { Ticket }
import ../../src/weighing
import ./ticket_inputs { TicketInputs }

pub view WeighForm(field: Summary, load: ListedLoad, on.save) {
  // The weight starts blank, so that nobody saves the estimate by mistake.
  var draft = Draft<Ticket>.blank().preset((edit new) => new.under.set(load.ticket.under))

  <form
    edits={edit @draft}
    key={load.number}
    on.submit={
      await Server.weighing.weigh(field.id, load.number, form)
      toasts.show("The ticket for load {load.number} is saved.", kind: :success)
      await on.save()
    }
  >
    <TicketInputs field={field} load={load} draft={edit @draft}/>
    <button class="primary big-button">"Save ticket"</button>
  </form>
}

pub view CancelButton(field: Summary, load: ListedLoad) {
  live decision = calls.deciding_on(load)

  <button
    type="button"
    class="ghost"
    on.click={
      detail = "It will stay in the list, and count for nobody. This can't be undone."
      if await dialog.confirm(
        "Cancel load {load.number}?",
        detail,
        accept: "Cancel it",
        decline: "Keep it",
        is_destructive: true,
      ) {
        await Server.weighing.cancel(field.id, @decision.seen)
      }
    }
  >
    "Cancel load {load.number}"
  </button>
}
