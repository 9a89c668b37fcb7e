// A field's settlements, oldest first.
import fields as record_fields
import locale
import extra/data_table
import widgets/dialog
import ../../src/board { Board }
import ../../src/settling
import ../../src/settlements { ListedSettlement, NamedField }
import ./grain

data Row { number: Int }

Row is record_fields.Fields

pub view SettlementTable(board: Board) {
  live rows = board.settlements.map(it => Row { number: it.number })
  live table = data_table.table(@rows, row => "{row.number}", columns(board.field.may_manage))

  <section class="settlements">
    <h2>"Settlements"</h2>
    <data_table.Table table={@table} label="Settlements">
      view cell(row, column) {
        listed = board.settlements.get(row.number - 1) else return
        match column {
          "number" => "Settlement {row.number}"
          "what" => <What listed={listed}/>
          "recorded" => <span class="recorded">
            "{listed.recorded_by}, {locale.date_time(listed.recorded_at)}"
          </span>
          "status" => if listed.undone_at is some(moment) {
            <span class="status">"Undone {locale.date_time(moment)}"</span>
          } else {
            <span class="status success">"Counts"</span>
          }
          else => if listed.undone_at is none {
            <UndoButton field_id={board.field.id} listed={listed}/>
          }
        }
      }
    </data_table.Table>
    <data_table.Footer table={@table} label="Pages of settlements"/>
  </section>
}

fn columns(may_undo: Bool) -> List<data_table.Column> {
  var all: List<data_table.Column> = [
    data_table.column("number", "Settlement", sortable: false),
    data_table.column("what", "What", sortable: false, cell_class: "wrap", has_data: false),
    data_table.column("recorded", "Recorded by", sortable: false, has_data: false),
    data_table.column("status", "Status", sortable: false, has_data: false),
  ]
  if may_undo { all.push(data_table.actions_column("Undo", 88)) }
  all
}

view What(listed: ListedSettlement) {
  <div class="what" class.muted={listed.undone_at is not none}>
    <p>
      "{grain.pounds(listed.pounds)} owed by {listed.debtor} to {listed.creditor} was "
      match listed.kind {
        :paid(_) => "paid"
        :carried_out(other) => { "carried to " <OtherField other={other}/> }
        :carried_in(other) => { "carried in from " <OtherField other={other}/> }
      }
    </p>
    if listed.kind is :paid(note) and not note.is_blank() { <p class="muted">{note}</p> }
  </div>
}

view OtherField(other: NamedField?) {
  if other is some(field) { <a href="/fields/{field.id}">{field.name}</a> } else { "another field" }
}

view UndoButton(field_id: Text, listed: ListedSettlement) {
  fn undo() {
    scope = if listed.kind is :paid(_) { "" } else { " in either field" }
    detail = "Its {grain.pounds(listed.pounds)} will count for nobody{scope}, and it will stay in the list."
    if await dialog.confirm(
      "Undo settlement {listed.number}?",
      detail,
      accept: "Undo it",
      decline: "Keep it",
      is_destructive: true,
    ) {
      await Server.settling.undo(field_id, listed.number)
    }
  }

  <button class="ghost small" aria-label="Undo settlement {listed.number}" on.click={await undo()}>
    "Undo"
  </button>
}
