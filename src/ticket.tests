// The list of loads, and the tickets that are entered from it.
import test_tabs { BrowserTab, css }
import server/scenarios
import ./hauling
import ./helpers/harvest {
  Harvest, cancel_load, edit_field, lenas, start_corn_harvest, start_harvest, toms, toms_and_lenas,
  totals,
}
import ./main { play }
import ./weighing

with scenarios

// Bo's load 1 is weighed, his load 2 is canceled, and Cy's load 3 is on the road.
fn three_loads() -> Harvest {
  harvest = start_harvest()
  Harvest { bo, cy, id, .. } = harvest
  _ = bo.send(Server.hauling.take_next(id, 50_000))
  bo.send(Server.weighing.weigh(id, 1, toms(47_150, "A7")))
  _ = bo.send(Server.hauling.take_next(id, 45_000))
  cancel_load(bo, id, 2)
  _ = cy.send(Server.hauling.take_next(id, 9_430))
  harvest
}

fn column(tab: BrowserTab, number: Int) -> List<Text> {
  tab.texts(css("tbody tr > :nth-child({number})"))
}

test "every load is listed, newest first, and the bars leave out a canceled one" with test_tabs {
  play(() => {
    Harvest { lena, id, .. } = three_loads()
    tab = lena.open_tab("/fields/{id}")
    expect column(tab, 2) == ["Lena", "Lena", "Tom"]
    expect column(tab, 3) == ["about 9,430 lb", "45,000 lb", "47,150 lb"]
    expect column(tab, 4) == ["On the road", "Canceled", "Weighed"]
    expect column(tab, 6) == ["Cy", "Bo", "Bo"]
    expect tab.texts(css(".trucks-out span")) == ["Cy, for Lena", "about 9,430 lb"]
    expect tab.texts(css(".stats dd")) == ["47,150 lb", "786 bu", "1", "1"]

    // Tom's bar is the longest. Lena has a fifth as much, and her fair share is twice that.
    expect tab.attribute(css(".owner-1 .bar .block.estimate"), "style") == "width: 20%;"
    expect tab.attribute(css(".owner-1 .bar .mark"), "style") == "inset-inline-start: 40%;"
  })
}

test "each person is offered only the loads that they may change" with test_tabs {
  play(() => {
    Harvest { ann, bo, lena, id, .. } = three_loads()
    offered = [ann, bo, lena].map(person => {
      tab = person.open_tab("/fields/{id}")
      [1, 2, 3].filter(number => tab.is_visible("Change load {number}"))
    })

    expect offered[0] == [1, 3] and offered[1] == [1] and offered[2].is_empty()
  })
}

test "the boss weighs one driver's load, corrects another's and adds a missed one" with test_tabs {
  play(() => {
    Harvest { ann, id, .. } = three_loads()
    tab = ann.open_tab("/fields/{id}")
    for (open, weight, save) in [
      ("Change load 3", "9000", "Save ticket"),
      ("Change load 1", "41750", "Save correction"),
      ("Missed ticket", "30000", "Add ticket"),
    ] {
      tab.click(open)
      tab.type("Net weight (lb)", weight)
      tab.click(save)
      expect not tab.is_visible("Close")
    }

    expect column(tab, 4) == ["Weighed", "Weighed", "Canceled", "Corrected"]
    expect totals(ann, id) == [71_750, 9_000]
  })
}

test "the download has a row for each name on each ticket, and no estimates" with test_tabs {
  play(() => {
    Harvest { ann, lena, id, .. } = three_loads()
    ann.send(Server.weighing.add_missed(id, toms_and_lenas(600, 90), "Gus"))
    tab = lena.open_tab("/fields/{id}")
    tab.click("Download tickets")
    expect tab.downloads()[0].text().replace("\"", "").lines()[1..] == [
      "1,2027-03-01,A7,Bo,Tom,47150,785.83",
      "4,2027-03-01,,Gus,Tom,600,10.00",
      "4,2027-03-01,,Gus,Lena,90,1.50",
    ]
  })
}

test "half a bushel rounds up, and the download keeps odd names and numbers as text"
    with test_tabs {
  play(() => {
    Harvest { ann, bo, id, .. } = start_corn_harvest()
    edit_field(ann, id, details => { details.owners[0].name = `Smith, Tom "Red"` })
    for entered in [toms(28, "=1+1"), lenas(27, "007")] {
      bo.send(Server.weighing.add_missed(id, entered))
    }

    tab = bo.open_tab("/fields/{id}")
    expect tab.texts(css(".totals")) == ["28 lb · 1 bu", "27 lb · 0 bu"]
    tab.click("Download tickets")
    expect tab.downloads()[0].text().lines()[1..] == [
      `"1","2027-03-01","'=1+1","Bo Larsen","Smith, Tom ""Red""","28","0.50"`,
      `"2","2027-03-01","'007","Bo Larsen","Lena","27","0.48"`,
    ]
  })
}

test "a load's dialog closes if its driver cancels it meanwhile" with test_tabs {
  play(() => {
    Harvest { ann, cy, id, .. } = three_loads()
    tab = ann.open_tab("/fields/{id}")
    tab.click("Change load 3")
    expect tab.is_visible("Save ticket")
    cancel_load(cy, id, 3)
    expect scenarios.becomes_true(2s, () => not tab.is_visible("Close"))
  })
}
