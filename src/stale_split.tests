// What a ticket's form does when the field changes under the split that it has suggested.
import random
import test_tabs { BrowserTab, css }
import server/scenarios { wait }
import ./board
import ./field_setup { OwnerDetails }
import ./finishing
import ./hauling
import ./helpers/harvest {
  Harvest, add_hauled, cancel_load, corn_field, edit_field, lenas, load_of, owed,
  start_corn_harvest, toms, toms_share,
}
import ./helpers/split_form { Form, lines, net, noticed, open_split }
import ./helpers/uneven { lena_to_tom }
import ./main { play }
import ./settling
import ./weighing

with scenarios, test_tabs

const take_new = "Use the new split"

// Cy has load 2 out for Lena at 30,000 lb, and Bo has typed the last load's net weight.
fn last_load_on_the_scale() -> (Harvest, BrowserTab) {
  harvest = start_corn_harvest()
  Harvest { bo, cy, id, .. } = harvest
  _ = bo.send(Server.hauling.take_next(id, 50_000))
  bo.send(Server.weighing.weigh(id, 1, toms(50_000)))
  _ = cy.send(Server.hauling.take_next(id, 30_000))
  bo.send(Server.finishing.take_last(id, 50_000))
  tab = bo.open_tab("/fields/{id}")
  tab.type(net, "50000")
  expect lines(tab) == ["36667", "13333"] and noticed(tab).is_empty()
  (harvest, tab)
}

fn weigh_cys(harvest: Harvest) {
  harvest.cy.send(Server.weighing.weigh(harvest.id, 2, lenas(42_000)))
  wait(2s)
}

// Tom and Lena, with other fractions than the 2/3 and 1/3 that they start with.
fn three_to_one() -> List<OwnerDetails> {
  var owners = corn_field().owners
  (owners[0].share, owners[1].share) = ("3/4", "1/4")
  owners
}

test "a ticket that comes in leaves the suggestion, with a notice whose pounds one tap takes" {
  play(() => {
    (harvest, tab) = last_load_on_the_scale()
    weigh_cys(harvest)
    expect lines(tab) == ["36667", "13333"]
    expect noticed(tab) == ["Tom 44,667 lb", "Lena 5,333 lb"]
    expect tab.has_text(css(".new-split"), "The split below is out of date.")

    tab.click(take_new)
    expect lines(tab) == ["44667", "5333"] and noticed(tab).is_empty()
    tab.click("Save ticket")
    expect tab.is_visible("Every ticket is in.") and owed(harvest.ann, harvest.id).is_empty()
  })
}

test "the pounds that were read out can still be saved" {
  play(() => {
    (harvest, tab) = last_load_on_the_scale()
    weigh_cys(harvest)
    tab.click("Save ticket")
    expect owed(harvest.ann, harvest.id) == ["Lena owes Tom 8000"]
  })
}

test "a new net weight brings a fresh suggestion, and no notice" {
  play(() => {
    (harvest, tab) = last_load_on_the_scale()
    weigh_cys(harvest)
    tab.type(net, "53000")
    expect lines(tab) == ["46667", "6333"] and noticed(tab).is_empty()
  })
}

test "the notice comes and goes with the fractions, and typed pounds get none" {
  play(() => {
    (harvest, tab) = last_load_on_the_scale()
    edit_field(harvest.ann, harvest.id, details => { details.owners = three_to_one() })
    wait(2s)
    expect noticed(tab) == ["Tom 47,500 lb", "Lena 2,500 lb"]
    edit_field(harvest.ann, harvest.id, details => { details.owners = corn_field().owners })
    wait(2s)
    expect lines(tab) == ["36667", "13333"] and noticed(tab).is_empty()

    tab.type("Pounds for Tom", "36660")
    tab.type("Pounds for Lena", "13340")
    weigh_cys(harvest)
    expect lines(tab) == ["36660", "13340"] and noticed(tab).is_empty()
  })
}

// ## Whatever happens

type Event =
  | truck_leaves
  | ticket_comes
  | load_is_canceled
  | pounds_are_carried_in
  | fractions_change
  | type_net
  | clear_net
  | type_line
  | press_for_split

// What evens up Tom and Lena, by the other loads and the settlements. `own` is the form's load.
fn due(harvest: Harvest, own: Int?, pounds: Int) -> List<Int> {
  shown = harvest.ann.send(Server.board.get(harvest.id))
  (tom, lena) = (shown.field.owners[0], shown.field.owners[1])
  others = shown.loads.filter(it => it.number != own and it.status is not :canceled)
  portions = others.flat_map(it => copy it.portions)
  has = portions.sum(it => if it.share_id == toms_share { it.pounds } else { 0 }) + tom.settled
  (crop, whole) = (portions.sum(it => it.pounds) + pounds, tom.stake.parts + lena.stake.parts)
  for_tom = ((2 * crop * tom.stake.parts + whole) / (2 * whole) - has).clamp(0, pounds)
  [for_tom, pounds - for_tom]
}

test "a form's pounds change only when asked, and have a notice just when they're a stale suggestion" {
  set_time_limit(5m)
  play(() => {
    (harvest, form) = (start_corn_harvest(), each(Form.all))
    Harvest { ann, id, .. } = harvest
    earlier = add_hauled(ann, corn_field(), [lenas(150_000)])
    ann.send(Server.finishing.set_finished(earlier, true))
    tab = open_split(harvest, form)
    own: Int? = if form is :missed { none } else { 1 }
    tab.type(net, "90000")
    if form is :correcting { tab.click("Suggest a split instead") }

    var dice = random.new(Int(form)), notices = 0
    var weight = 90_000, has_net = true, is_suggested = true, pounds = due(harvest, own, weight)
    for turn in 1..=70 {
      newest = ann.send(Server.board.get(id)).loads
        .last_where(it => { it.number != own and it.status is not :canceled })?.number
      var is_asked = false
      match Event.all[dice.below(Event.all.size)] {
        :truck_leaves => _ = ann.send(Server.hauling.take_next(id, 20_000 + turn, "Ed"))
        :ticket_comes => if newest is some(number) and load_of(ann, id, number).status is :on_road {
          ann.send(Server.weighing.weigh(id, number, lenas(9_000 + turn)))
        } else {
          ann.send(Server.weighing.add_missed(id, toms(9_000 + turn), "Flo"))
        }
        :load_is_canceled => if newest is some(number) { cancel_load(ann, id, number) }
        :pounds_are_carried_in => ann.send(Server.settling.carry(earlier, lena_to_tom(turn), id))
        :fractions_change => edit_field(ann, id, details => {
          details.owners = if turn % 2 == 0 { three_to_one() } else { corn_field().owners }
        })
        :type_net => {
          (weight, has_net, is_asked) = (90_000 + turn, true, is_suggested)
          tab.type(net, "{weight}")
        }
        :clear_net => {
          tab.type(net, "")
          has_net = false
        }
        // Half of the time, this types the very pounds that were suggested.
        :type_line => {
          (pounds[0], is_suggested) = (pounds[0] + turn % 2, false)
          tab.type("Pounds for Tom", "{pounds[0]}")
        }
        :press_for_split => {
          button = if is_suggested { take_new } else { "Suggest a split instead" }
          is_asked = tab.is_visible(button) and (is_suggested or has_net)
          if is_asked { tab.click(button) }
        }
      }

      wait(2s)
      right = due(harvest, own, weight)
      if is_asked { (pounds, is_suggested) = (copy right, true) }
      expect lines(tab) == pounds.map(it => "{it}")
      if is_suggested and pounds != right {
        expect noticed(tab)
          == ["Tom {right[0].with_commas()} lb", "Lena {right[1].with_commas()} lb"]
        notices += 1
      } else {
        expect noticed(tab).is_empty()
      }
    }

    expect notices >= 5
  })
}
