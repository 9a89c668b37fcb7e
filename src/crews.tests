import test_tabs { open_tab }
import server/scenarios
import ./account { join_by_form, joined }
import ./main { play }

test "a newcomer starts a crew, and a sign-out clears every tab" with scenarios, test_tabs {
  play(() => {
    tab = open_tab("/")
    join_by_form(tab, "ann")
    tab.type("Crew name", "Ann's Harvesting")
    tab.click("Start my crew")
    expect tab.is_visible("Ann's Harvesting")
    open_tab("/").click("Sign out")
    expect tab.is_visible("Sign in") and not tab.is_visible("Ann's Harvesting")
  })
}

test "nobody runs two crews" with scenarios {
  play(() => {
    ann = joined("ann")
    ann.send(Server.crews.start("First"))
    expect ann.send(Server.crews.start("Second")) fails e and e.message == "You already run a crew."
  })
}
