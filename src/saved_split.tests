// What a ticket's form does with pounds that someone else saves while it's open.
import test_tabs { BrowserTab, css }
import server/scenarios { wait }
import ./field_setup { OwnerDetails }
import ./helpers/harvest {
  Harvest, correct_load, edit_field, start_corn_harvest, toms, toms_and_lenas, totals,
}
import ./helpers/split_form { lines, net, noticed }
import ./main { play }
import ./ticket { Ticket }
import ./weighing

with scenarios, test_tabs

// Answers the first question about a part that both people have changed.
fn answer(tab: BrowserTab, label: Str) {
  buttons = List.filled_by(20, i => css("dialog form > :nth-child({i + 1}) button", text: label))
  tab.click(buttons.first_where(it => tab.count(it) == 1) else panic("nothing was asked"))
}

test "a split that's kept by “Use theirs” stays when the net weight changes" {
  play(() => {
    harvest = start_corn_harvest()
    Harvest { ann, bo, id, .. } = harvest
    bo.send(Server.weighing.add_missed(id, toms(48_000)))
    tab = ann.open_tab("/fields/{id}")
    tab.click("Change load 1")
    tab.type("Name on the ticket", "Split between owners")
    correct_load(bo, id, 1, toms_and_lenas(28_000, 20_000))
    wait(2s)
    tab.click("Save correction")
    expect tab.has_text(css("dialog"), "this has changed since you opened it")
    for _ in 0..2 { answer(tab, "Use theirs") }

    tab.type(net, "48020")
    expect lines(tab) == ["28000", "20000"] and noticed(tab).is_empty()
    tab.click("Save correction")
    expect tab.is_visible("The owners' pounds add up to 48,000, but the net weight is 48,020.")
    tab.type("Pounds for Lena", "20020")
    tab.click("Save correction")
    expect totals(bo, id) == [28_000, 20_020]
  })
}

// ## However the two people's pounds meet

// The field's only load weighs 48,000 lb, so this is what Ann's form suggests.
const suggested: List<Text> = ["32000", "16000"]

// Opens the load with a suggestion, as it stands once Bo has saved `first`.
fn ask_for_split(harvest: Harvest, tab: BrowserTab, first: Ticket) {
  correct_load(harvest.bo, harvest.id, 1, first)
  wait(2s)
  tab.click("Change load 1")
  tab.type("Name on the ticket", "Split between owners")
  if not first.split.is_empty() { tab.click("Suggest a split instead") }
  expect lines(tab) == suggested
}

// Bo saves both lines as they're suggested, or one of them, or neither.
const corrections = [(32_000, 16_000), (32_000, 10_000), (20_000, 16_000), (28_000, 20_000)]

test "a form's lines follow its net weight just when none of them is a saved one" {
  set_time_limit(5m)
  play(() => {
    harvest = start_corn_harvest()
    harvest.bo.send(Server.weighing.add_missed(harvest.id, toms(1)))
    tab = harvest.ann.open_tab("/fields/{harvest.id}")
    first = each(toms(48_000), toms_and_lenas(10_000, 38_000))
    for (tom, lena) in corrections {
      for choices in 0..4 {
        ask_for_split(harvest, tab, first)
        correct_load(harvest.bo, harvest.id, 1, toms_and_lenas(tom, lena))
        wait(2s)
        tab.click("Save correction")
        for question in 0..tab.count(css("dialog button", text: "Use theirs")) {
          answer(tab, if (choices >> question) % 2 == 0 { "Use theirs" } else { "Keep mine" })
        }

        shown = lines(tab)
        has_saved_pounds = shown != suggested or shown == ["{tom}", "{lena}"]
        is_stale = not has_saved_pounds and tab.value(net) != "48000"
        expect noticed(tab).is_empty() != is_stale
        tab.type(net, "48030")
        expect lines(tab) == if has_saved_pounds { shown } else { ["32020", "16010"] }
        expect noticed(tab).is_empty()
        tab.click("Close")
      }
    }
  })
}

test "a suggestion that was asked for follows the net weight, even if it's what was saved" {
  play(() => {
    harvest = start_corn_harvest()
    harvest.bo.send(Server.weighing.add_missed(harvest.id, toms(1)))
    tab = harvest.ann.open_tab("/fields/{harvest.id}")
    ask_for_split(harvest, tab, toms_and_lenas(32_000, 16_000))
    tab.type(net, "48030")
    expect lines(tab) == ["32020", "16010"]
  })
}

test "an owner who is added to a saved split, with no pounds, doesn't make a suggestion real" {
  play(() => {
    harvest = start_corn_harvest()
    Harvest { ann, bo, id, .. } = harvest
    bo.send(Server.weighing.add_missed(id, toms(1)))
    tab = bo.open_tab("/fields/{id}")
    ask_for_split(
      harvest,
      tab,
      each(toms_and_lenas(10_000, 38_000), toms_and_lenas(32_000, 16_000)),
    )

    edit_field(ann, id, details => {
      details.owners[1].share = "1/6"
      details.owners.push(OwnerDetails { id: 30, name: "Uma", share: "1/6" })
    })

    wait(2s)
    expect lines(tab) == suggested
    expect noticed(tab) == ["Tom 32,000 lb", "Lena 8,000 lb", "Uma 8,000 lb"]
    tab.click("Use the new split")
    expect tab.value("Pounds for Uma") == "8000" and noticed(tab).is_empty()
  })
}
