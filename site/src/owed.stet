// Who owes whom, once a field's tickets are all in.
import ../../src/board { Board }
import ./grain

pub view Owed(board: Board) {
  live field = board.field

  if board.owed.is_empty() { return }
  <div class="card stack owed">
    <h2>"What's owed"</h2>
    <ul class="list">
      for line, debt in board.owed key line {
        (debtor, creditor) = (@field.owners[debt.debtor], @field.owners[debt.creditor])
        <li>
          <div>
            <span>
              "{debtor.name} owes {creditor.name} {grain.pounds(debt.pounds)}, or {grain.bushels(debt.pounds, @field.crop)}"
            </span>
          </div>
        </li>
      }
    </ul>
  </div>
}
