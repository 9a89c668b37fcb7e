// The example in README.md, step by step. If this has to change, so does that.
import test_tabs { BrowserTab, css, open_tab }
import server/scenarios
import ./account { join_by_form }
import ./helpers/split_form { lines, net }
import ./main { play }

with scenarios, test_tabs

fn add_north_quarter(tab: BrowserTab) {
  tab.click("Add a field")
  for (label, text) in [
    ("Field name", "North Quarter"),
    ("Crop", "Corn"),
    ("Usual load (lb)", "50000"),
    ("Name of owner 1", "Tom"),
    ("Name of owner 2", "Lena"),
  ] {
    tab.type(label, text)
  }

  expect tab.value("Share of owner 1") == "2/3" and tab.value("Share of owner 2") == "1/3"
  tab.click("Save field")
}

test "a newcomer goes from an empty server to a finished field" {
  play(() => {
    tab = open_tab("/")
    join_by_form(tab, "Ann")
    tab.type("Crew name", "Ann's Harvesting")
    tab.click("Start my crew")
    add_north_quarter(tab)

    for i, (name, pounds, toms, lenas) in [
      ("Tom", "51000", "17,000 lb over", "17,000 lb short"),
      ("Lena", "48000", "15,000 lb short", "15,000 lb over"),
      ("Tom", "52000", "2,333 lb over", "2,333 lb short"),
    ] {
      expect tab.texts(css(".next-load hgroup > *")) == ["The next load goes to", name]
      tab.click("Take this load")
      expect tab.texts(css(".placard > *")) == ["Deliver load {i + 1} under", name]
      tab.type(net, pounds)
      tab.click("Save ticket")
      expect tab.texts(css(".balance")) == [toms, lenas]
    }

    tab.type("Estimate (lb)", "30000")
    tab.click("This is the field's last load, so split it")
    tab.click("Take this load")
    expect tab.texts(css(".big-name")) == ["Split it"]
    tab.type(net, "29000")
    expect lines(tab) == ["17000", "12000"]
    tab.click("Save ticket")

    expect tab.is_visible("This field is finished")
    expect tab.texts(css(".balance")) == ["Even", "Even"]
    expect tab.texts(css(".totals")) == ["120,000 lb · 2,143 bu", "60,000 lb · 1,071 bu"]
  })
}
