// Filling in a ticket's form, in whatever order a person does it.
import test_tabs { BrowserTab }
import server/scenarios { wait }
import ./helpers/harvest { start_harvest, totals }
import ./helpers/split_form { Form, open_split, prepare }
import ./main { play }

with scenarios, test_tabs

test "mending the net weight keeps the pounds that were typed for each name" {
  play(() => {
    harvest = start_harvest()
    tab = open_split(harvest, :weighing)
    tab.type("Net weight (lb)", "28600")
    tab.type("Pounds for Tom", "18000")
    tab.type("Pounds for Lena", "10000")
    tab.click("Save ticket")
    expect tab.is_visible("The owners' pounds add up to 28,000, but the net weight is 28,600.")
    tab.type("Net weight (lb)", "28000")
    tab.click("Save ticket")
    expect totals(harvest.bo, harvest.id) == [18_000, 10_000]
  })
}

test "correcting a split ticket's weight moves no grain from one owner to another" {
  play(() => {
    harvest = start_harvest()
    tab = open_split(harvest, :correcting)
    tab.type("Pounds for Lena", "30020")
    tab.type("Net weight (lb)", "40020")
    tab.click("Save correction")
    expect totals(harvest.bo, harvest.id) == [10_000, 30_020]
  })
}

test "a suggestion follows the net weight, and replaces a real split only when asked" {
  play(() => {
    (harvest, form) = (start_harvest(), each(Form.all))
    tab = open_split(harvest, form)
    tab.type("Net weight (lb)", "30000")
    tab.type("Pounds for Tom", "5")
    tab.click("Suggest a split instead")
    expect tab.value("Pounds for Tom") == "20000" and tab.value("Pounds for Lena") == "10000"
    tab.type("Net weight (lb)", "36000")
    expect tab.value("Pounds for Tom") == "24000" and tab.value("Pounds for Lena") == "12000"
  })
}

test "a load that went whole is saved, though its split was left half filled in" {
  play(() => {
    harvest = start_harvest()
    tab = open_split(harvest, :weighing)
    tab.type("Net weight (lb)", "28000")
    tab.type("Pounds for Tom", "")
    tab.type("Name on the ticket", "Lena")
    tab.click("Save ticket")
    expect totals(harvest.bo, harvest.id) == [0, 28_000]
  })
}

// ## Every order

table Entry | label: Str           | text: Str {
  net       | "Net weight (lb)"    | "28000"
  for_tom   | "Pounds for Tom"     | "18020"
  for_lena  | "Pounds for Lena"    | "9980"
  blank     | "Pounds for Tom"     | ""
  garbled   | "Pounds for Lena"    | "99B0"
  whole     | "Name on the ticket" | "Lena"
  split     | "Name on the ticket" | "Split between owners"
}

fn all_pairs(entries: [Entry]) -> List<[Entry; 2]> {
  entries.flat_map(first => entries.map(second => [first, second]))
}

// Opens a form and starts a split. Then makes the entries whose fields show, and returns them.
fn fill_in(tab: BrowserTab, button: Str, entries: [Entry]) -> List<Entry> {
  tab.click(button)
  tab.type("Name on the ticket", "Split between owners")
  tab.type("Net weight (lb)", "40000")
  var made = List<Entry>()
  for entry in entries {
    if not tab.is_visible(entry.label) { continue }
    tab.type(entry.label, entry.text)
    made.push(entry)
  }

  made
}

test "pounds that were typed or saved under a name are never replaced" {
  set_time_limit(5m)
  play(() => {
    (harvest, form) = (start_harvest(), each(Form.all))
    button = prepare(harvest, form)
    tab = harvest.ann.open_tab("/fields/{harvest.id}")
    for entries in all_pairs([:net, :for_tom, :for_lena, :whole, :split]) {
      made = fill_in(tab, button, entries)
      tab.type("Name on the ticket", "Split between owners")
      for (line, saved) in [(Entry.for_tom, "10000"), (Entry.for_lena, "30000")] {
        if made.has(line) {
          expect tab.value(line.label) == line.text
        } else if form is :correcting {
          expect tab.value(line.label) == saved
        }
      }

      tab.click("Close")
    }
  })
}

test "a ticket that's right as it shows is saved, whatever was entered before" {
  set_time_limit(5m)
  play(() => {
    (harvest, form) = (start_harvest(), each(Form.all))
    tab = harvest.ann.open_tab("/fields/{harvest.id}")
    for done, entries in all_pairs([:net, :for_tom, :blank, :garbled]) {
      button = prepare(harvest, form)
      wait(2s)
      _ = fill_in(tab, button, entries)
      tab.type("Name on the ticket", "Lena")
      tab.type("Net weight (lb)", "1000")
      tab.click(form.save)
      expect totals(harvest.bo, harvest.id) == [0, 1_000 * (done + 1)]
    }
  })
}
