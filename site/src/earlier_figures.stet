// What a load's ticket said before each correction.
import locale
import widgets/dialog { Dialog }
import ../../src/corrections { ListedCorrection }
import ./grain

pub view EarlierFigures(field_id: Text, number: Int, on.close) {
  live corrections = Server.corrections.list(field_id, number)

  <Dialog aria-label="Earlier figures" on.close={on.close()}>
    <div class="stack">
      <hgroup>
        <h2>"Load {number}'s earlier figures"</h2>
        <p>"These count for nobody. The oldest are first."</p>
      </hgroup>
      if @corrections is some(corrections) {
        if corrections.is_empty() {
          <p class="empty">"This ticket was corrected before earlier figures were kept."</p>
        }
        <ol class="list earlier">
          for order, correction in corrections key order { <Version correction={correction}/> }
        </ol>
      }
      <div class="row"><button class="end" on.click={on.close()}>"Close"</button></div>
    </div>
  </Dialog>
}

view Version(correction: ListedCorrection) {
  ticket = if correction.ticket.is_blank() {
    "No ticket number"
  } else {
    "Ticket {correction.ticket}"
  }

  portions = correction.portions.map(it => "{grain.pounds(it.pounds)} for {it.name}")

  <li>
    <div>
      <span>"{ticket}: {portions.join(", ")}"</span>
      <small>
        "Corrected by {correction.corrected_by}, {locale.date_time(correction.corrected_at)}"
      </small>
    </div>
  </li>
}
