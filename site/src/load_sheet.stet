// A field's tickets as a spreadsheet, to check against the elevator's settlement sheet.
import csv
import locale
import ../../src/board { Board }
import ./grain

// Only weighed loads are listed, and a split one has a row for each owner, so the columns add up.
pub fn text(board: Board) -> Text {
  var sheet = csv.Writer.for_people(',', [:general, :general, :words, :words, :words])
  sheet.write_row(["Load", "Date", "Ticket", "Driver", "Name", "Net pounds", "Bushels"])
  for load in board.loads.filter(it => it.status is :weighed) {
    for portion in load.portions {
      bushels = F64(portion.pounds) / F64(board.field.crop.pounds_per_bushel)
      sheet.write_row([
        "{load.number}",
        locale.local_date(load.taken_at).map(day => "{day}") else "",
        load.ticket.number,
        load.driver,
        grain.name_of(board.field, portion.share_id),
        "{portion.pounds}",
        bushels.to_fixed(2),
      ])
    }
  }

  "\u{feff}{sheet.take_text()}"  // Excel needs this mark to read the text as UTF-8.
}
