// What a ticket's form does with pounds that someone else saves while it's open.
import calls { Edit }
import test_tabs { BrowserTab, css }
import server/scenarios { wait }
import ./harvest { Harvest, lenas_share, load_of, start_corn_harvest, toms, toms_share, totals }
import ./main { play }
import ./stale_split { lines, noticed }
import ./ticket { SplitLine, Ticket }
import ./weighing

with scenarios, test_tabs

const net = "Net weight (lb)"

fn split(tom: Int, lena: Int) -> Ticket {
  both: List<SplitLine> = [
    SplitLine { share_id: toms_share, pounds: tom },
    SplitLine { share_id: lenas_share, pounds: lena },
  ]

  Ticket { pounds: tom + lena, under: none, split: both }
}

fn bo_corrects(harvest: Harvest, corrected: Ticket) {
  Harvest { bo, id, .. } = harvest
  _ = bo.send(Server.weighing.correct(id, 1, Edit.of(load_of(bo, id, 1).ticket, corrected)))
  wait(2s)
}

// Answers the first question about a part that both people have changed.
fn answer(tab: BrowserTab, label: Str) {
  buttons = List.filled_by(20, i => css("dialog form > :nth-child({i + 1}) button", text: label))
  tab.click(buttons.first_where(it => tab.count(it) == 1) else panic("nothing was asked"))
}

test "a split that's kept by “Use theirs” stays when the net weight changes" {
  play(() => {
    harvest = start_corn_harvest()
    Harvest { ann, bo, id, .. } = harvest
    bo.send(Server.weighing.add_missed(id, toms(48_000)))
    tab = ann.open_tab("/fields/{id}")
    tab.click("Change load 1")
    tab.type("Name on the ticket", "Split between owners")
    bo_corrects(harvest, split(28_000, 20_000))
    tab.click("Save correction")
    expect tab.has_text(css("dialog"), "this has changed since you opened it")
    for _ in 0..2 { answer(tab, "Use theirs") }

    tab.type(net, "48020")
    expect lines(tab) == ["28000", "20000"] and noticed(tab).is_empty()
    tab.click("Save correction")
    expect tab.is_visible("The owners' pounds add up to 48,000, but the net weight is 48,020.")
    tab.type("Pounds for Lena", "20020")
    tab.click("Save correction")
    expect totals(bo, id) == [28_000, 20_020]
  })
}
