// Who owes whom, once a field's tickets are all in.
import ../../src/board { Board }
import ../../src/fields { Summary }
import ../../src/owing { Debt }
import ../../src/settling { Transfer }
import ./grain
import ./settle_dialog { SettleDialog }

pub view Owed(board: Board) {
  var opened: Transfer? = none

  if not board.owed.is_empty() {
    <div class="card stack owed">
      <h2>"What's owed"</h2>
      <ul class="list">
        for line, debt in board.owed key line {
          <Line field={board.field} debt={debt} on.settle={@opened = value}/>
        }
      </ul>
    </div>
  }
  if @opened is some(line) {
    <SettleDialog field={board.field} line={line} on.close={@opened = none}/>
  }
}

view Line(field: Summary, debt: Debt, on.settle: Transfer) {
  (debtor, creditor) = (field.owners[debt.debtor], field.owners[debt.creditor])

  <li>
    <div>
      <span>
        "{debtor.name} owes {creditor.name} {grain.pounds(debt.pounds)}, or {grain.bushels(debt.pounds, field.crop)}"
      </span>
    </div>
    if field.may_manage {
      <button
        aria-label="Settle what {debtor.name} owes {creditor.name}"
        on.click={on.settle(Transfer {
          debtor: debtor.id,
          creditor: creditor.id,
          pounds: debt.pounds,
        })}
      >
        "Settle"
      </button>
    }
  </li>
}
