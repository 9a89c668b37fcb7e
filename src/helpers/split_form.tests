// Opening a ticket's form on a split, and reading what it then shows.
import test_tabs { BrowserTab, css }
import ../board
import ../hauling
import ../weighing
import ./harvest { Harvest, toms_and_lenas }

pub const net = "Net weight (lb)"

pub table Form | save: Str {
  weighing     | "Save ticket"
  missed       | "Add ticket"
  correcting   | "Save correction"
}

// Gives the form a load of Bo's if it needs one, and returns the button that opens it for the boss.
// A ticket that's to be corrected has 10,000 lb for Tom and 30,000 for Lena.
pub fn prepare(harvest: Harvest, form: Form) -> Text {
  Harvest { bo, id, .. } = harvest
  match form {
    :weighing => _ = bo.send(Server.hauling.take_next(id, 30_000))
    :missed => return "Missed ticket"
    :correcting => bo.send(Server.weighing.add_missed(id, toms_and_lenas(10_000, 30_000)))
  }

  "Change load {bo.send(Server.board.get(id)).loads.size}"
}

pub fn open_split(harvest: Harvest, form: Form) -> BrowserTab {
  button = prepare(harvest, form)
  tab = harvest.ann.open_tab("/fields/{harvest.id}")
  tab.click(button)
  tab.type("Name on the ticket", "Split between owners")
  tab
}

// The pounds that the form has for Tom and for Lena.
pub fn lines(tab: BrowserTab) -> List<Text> {
  ["Tom", "Lena"].map(name => tab.value("Pounds for {name}"))
}

// The pounds that the notice gives. There are none if there's no notice.
pub fn noticed(tab: BrowserTab) -> List<Text> { tab.texts(css("form .new-split li")) }
