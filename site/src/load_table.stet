// Every load from a field.
import browser
import fields as record_fields
import icons { Icon }
import locale
import extra/data_table
import ../../src/board { Board, ListedLoad }
import ../../src/fields { Summary }
import ./earlier_figures { EarlierFigures }
import ./grain
import ./load_sheet
import ./ticket_dialogs { LoadDialog, MissedTicketDialog }

data Row {
  number: Int,
  name: Text,
  pounds: Int,
  status: Text,
  ticket: Text,
  driver: Text,
  taken_at: Moment,
}

Row is record_fields.Fields

pub view LoadTable(board: Board) {
  var opened: Int? = none
  var looked_back_at: Int? = none
  var is_adding = false
  live rows = board.loads.map(load => row_for(board.field, load))
  live table =
    data_table.table(@rows, row => "{row.number}", columns(board.field), default_sort: "-number")

  <section class="loads">
    <h2>"Loads"</h2>
    <div class="row tools">
      <data_table.Search table={@table} label="Search loads"/>
      <data_table.Filter table={@table} field="name"/>
      <div class="row end">
        if board.may_add_missed {
          <button class="ghost" on.click={@is_adding = true}>
            <Icon name={icons.plus}/>"Missed ticket"
          </button>
        }
        <button
          class="ghost"
          on.click={Files.download(File([load_sheet.text(board)], "{board.field.name}.csv"))}
        >
          <Icon name={icons.download}/>"Download tickets"
        </button>
      </div>
    </div>
    <data_table.Table table={@table} label="Loads" empty="No truck has left this field yet.">
      view cell(row, column) {
        load = board.loads.get(row.number - 1) else return
        match column {
          "number" => "Load {row.number}"
          "name" => <Names field={board.field} load={load}/>
          "pounds" => <NetWeight load={load}/>
          "status" => <span
            class="status"
            class.success={load.status is :weighed}
            class.warning={load.status is :on_road}
          >
            {row.status}
          </span>
          "ticket" if load.is_corrected => <div>
            <div>{row.ticket}</div>
            <button
              class="link"
              aria-label="Earlier figures for load {row.number}"
              on.click={@looked_back_at = row.number}
            >
              "Earlier figures"
            </button>
          </div>
          "taken_at" => "{locale.date_time(row.taken_at, :month_and_day)}"
          "actions" => if not load.allowed.is_empty() {
            <button
              class="ghost icon small"
              aria-label="Change load {row.number}"
              on.click={@opened = row.number}
            >
              <Icon name={icons.pencil}/>
            </button>
          }
          else => "{@table.cell_text(row, column)}"
        }
      }
    </data_table.Table>
    <data_table.Footer table={@table}/>
  </section>
  if board.loads.first_where(it => it.number == @opened and not it.allowed.is_empty())
      is some(load) {
    <LoadDialog field={board.field} load={load} on.close={@opened = none}/>
  }
  if @looked_back_at is some(number) {
    <EarlierFigures field_id={board.field.id} number={number} on.close={@looked_back_at = none}/>
  }
  if @is_adding {
    <MissedTicketDialog field={board.field} on.close={@is_adding = false}/>
  }
}

fn columns(field: Summary) -> List<data_table.Column> {
  var all: List<data_table.Column> = [
    data_table.column("number", "Load"),
    data_table.column("name", "Name", filter: true, cell_class: "wrap"),
    data_table.column("pounds", "Net weight"),
    data_table.column("status", "Status", cell_class: "card-top"),
    data_table.column("ticket", "Ticket"),
    data_table.column("driver", "Driver"),
    data_table.column("taken_at", "Taken"),
  ]
  if field.may_haul { all.push(data_table.actions_column("Change")) }
  all
}

fn row_for(field: Summary, load: ListedLoad) -> Row {
  Row {
    number: load.number,
    name: load.portions.map(portion => grain.name_of(field, portion.share_id)).join(" + "),
    pounds: load.ticket.pounds,
    status: match load.status {
      :on_road => "On the road"
      :weighed => if load.is_corrected { "Corrected" } else { "Weighed" }
      :canceled => "Canceled"
    },
    ticket: load.ticket.number,
    driver: load.driver,
    taken_at: load.taken_at,
  }
}

view Names(field: Summary, load: ListedLoad) {
  <div>
    for portion in load.portions key portion.share_id {
      <div>
        if field.owners.find_where(owner => owner.id == portion.share_id) is some(position) {
          <grain.OwnerName owner={field.owners[position]} position={position}/>
        } else {
          "{grain.name_of(field, portion.share_id)}"
        }
        if load.portions.size > 1 { <span class="muted">" {grain.pounds(portion.pounds)}"</span> }
      </div>
    }
  </div>
}

view NetWeight(load: ListedLoad) {
  weight = grain.pounds(load.ticket.pounds)

  match load.status {
    :on_road => <span class="muted">"about {weight}"</span>
    :weighed => "{weight}"
    :canceled => <del class="muted">{weight}</del>
  }
}
