import test_tabs { css, open_tab }
import server/scenarios
import ./account { join_by_form, joined }
import ./main { play }

test "a newcomer starts a crew, and a sign-out clears every tab" with scenarios, test_tabs {
  play(() => {
    tab = open_tab("/")
    join_by_form(tab, "ann")
    tab.type("Crew name", "Ann's Harvesting")
    tab.click("Start my crew")
    expect tab.is_visible("Ann's Harvesting")
    open_tab("/").click("Sign out")
    expect tab.is_visible("Sign in") and not tab.is_visible("Ann's Harvesting")
  })
}

test "nobody runs two crews" with scenarios {
  play(() => {
    ann = joined("ann")
    ann.send(Server.crews.start("First"))
    expect ann.send(Server.crews.start("Second")) fails e and e.message == "You already run a crew."
  })
}

test "a boss adds drivers, removes one and renames the crew" with scenarios, test_tabs {
  play(() => {
    ann = joined("ann")
    ann.send(Server.crews.start("Ann's"))
    tab = ann.open_tab("/crew")
    for (name, email) in [
      ("Cy", "a@example.com"), ("Bo", "b@example.com"), ("Di", "B@example.com"),
    ] {
      tab.type("Driver's name", name)
      tab.type("Driver's email", email)
      tab.click("Add driver")
    }

    expect tab.is_visible("That address is already on your crew.")
    expect tab.texts(css(".drivers div > span")) == ["Bo", "Cy"]
    tab.click("Remove Bo")
    tab.click("Remove driver")
    expect tab.texts(css(".drivers div > span")) == ["Cy"]
    tab.type("Crew name", "Ann & Daughters")
    tab.click("Rename")
    expect tab.texts(css("h1")) == ["Ann & Daughters"]
  })
}

test "a driver who is entered before joining finds the crew, and can leave it"
    with scenarios, test_tabs {
  play(() => {
    ann = joined("ann")
    ann.send(Server.crews.start("Ann's"))
    ann.send(Server.crews.add_driver("Bo", "BO@Example.com"))
    bo = joined("bo")
    expect bo.send(Server.crews.add_driver("Cy", "cy@example.com")) fails e and e.kind is :forbidden
    tab = bo.open_tab("/crew")
    tab.click("Leave Ann's")
    tab.click("Leave crew")
    expect not tab.is_visible("You drive for")
    expect ann.send(Server.crews.own())?.drivers.size == 0
  })
}
