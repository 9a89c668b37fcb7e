// A field's settlements, oldest first.
import fields as record_fields
import locale
import extra/data_table
import ../../src/board { Board }
import ../../src/settlements { ListedSettlement }
import ./grain

data Row { number: Int }

Row is record_fields.Fields

pub view SettlementTable(board: Board) {
  live rows = board.settlements.map(it => Row { number: it.number })
  live table = data_table.table(@rows, row => "{row.number}", columns())

  <section class="settlements">
    <h2>"Settlements"</h2>
    <data_table.Table table={@table} label="Settlements">
      view cell(row, column) {
        listed = board.settlements.get(row.number - 1) else return
        match column {
          "number" => "Settlement {row.number}"
          "what" => <What listed={listed}/>
          else => <span class="recorded">
            "{listed.recorded_by}, {locale.date_time(listed.recorded_at)}"
          </span>
        }
      }
    </data_table.Table>
    <data_table.Footer table={@table} label="Pages of settlements"/>
  </section>
}

fn columns() -> List<data_table.Column> {
  [
    data_table.column("number", "Settlement", sortable: false),
    data_table.column("what", "What", sortable: false, cell_class: "wrap", has_data: false),
    data_table.column("recorded", "Recorded by", sortable: false, has_data: false),
  ]
}

view What(listed: ListedSettlement) {
  <div class="what">
    <p>
      "{grain.pounds(listed.pounds)} owed by {listed.debtor} to {listed.creditor} was "
      match listed.kind {
        :paid(_) => "paid"
      }
    </p>
    if listed.kind is :paid(note) and not note.is_blank() { <p class="muted">{note}</p> }
  </div>
}
