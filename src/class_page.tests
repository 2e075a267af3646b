// The dialog in which a lead chooses her class.
import test_tabs { css, wait }
import server/scenarios { becomes_true }
import ./account { joined }
import ./main { play }
import ./people
import ./reports
import ./silver_heron

with scenarios, test_tabs

test "a lead ticks her class from everyone else, by name and address" {
  play(() => {
    (case, _, _) = (silver_heron.drafted(), joined("bo"), joined("ann"))
    case.lead.send(Server.people.invite("ann", "other-ann@example.com", :trainee))
    tab = case.lead.open_tab(case.address())
    tab.click("Choose the class")
    expect tab.has_text(css("dialog"), "knows those of its copies")
    expect tab.texts(css(".tick small"))
      == ["admin", "ann", "other-ann", "bo"].map(name => "{name}@example.com")

    // A tick outlasts the search that found it.
    tab.type("Name or address", "other-")
    expect tab.texts(css(".tick small")) == ["other-ann@example.com"]
    tab.click("ann, other-ann@example.com")
    tab.type("Name or address", "")
    tab.click("bo, bo@example.com")
    tab.click("Admin, admin@example.com")
    tab.click("Admin, admin@example.com")
    expect tab.is_checked("ann, other-ann@example.com")
      and not tab.is_checked("ann, ann@example.com")
    expect tab.is_visible("2 people in the class, saved as you tick")
    expect case.class() == ["ann not_started", "bo not_started"]

    tab.click("Done")
    tab.click("Open to trainees")
    expect tab.is_visible("The class has 2 people.")
  })
}

test "a lead adds 40 of 300 at once, and removes those of them who haven't started" {
  set_time_limit(3m)
  play(() => {
    (case, ann) = (silver_heron.drafted(), joined("ann-mill"))
    for n in 1..300 {
      address = "t{n}@{if n % 7 == 0 and n < 280 { "mill" } else { "dock" }}.example.com"
      case.lead.send(Server.people.invite("Trainee {n}", address, :trainee))
    }

    case.open()
    tab = case.lead.open_tab(case.address())
    tab.click("Choose the class")
    expect tab.texts(css("dialog footer button")) == ["Done"]
    tab.type("Name or address", "mill")
    tab.click("Add the 40 found")
    expect case.class().size == 40 and case.class().has("Trainee 273 not_started")

    ann.send(Server.reports.start(case.id))
    expect becomes_true(5s, () => tab.is_disabled("ann-mill, ann-mill@example.com"))
    tab.click("Remove the 39 found")
    expect case.class() == ["ann-mill working"]
  })
}

test "a tick in the class shows at once, and goes back if it can't be saved" {
  play(() => {
    (case, _) = (silver_heron.drafted(), joined("ann"))
    tab = case.lead.open_tab(case.address())
    tab.click("Choose the class")
    tab.set_network(:offline)
    tab.click("ann, ann@example.com")
    expect tab.is_checked("ann, ann@example.com")
    wait(1m)
    expect not tab.is_checked("ann, ann@example.com") and case.class().is_empty()
  })
}

test "a copy opens with an empty class, and tells its lead that nobody can start yet" {
  play(() => {
    (case, _) = (silver_heron.drafted(), joined("ann"))
    case.add(["ann"])
    tab = case.lead.open_tab(case.duplicate().address())
    tab.click("Open to trainees")
    expect tab.has_text(css("dialog"), "nobody can start yet")
    tab.click("Open it")
    expect tab.is_visible("The class is empty, so nobody can start yet.")

    tab.click("Choose the class")
    tab.click("ann, ann@example.com")
    tab.click("Done")
    expect not tab.has_text(css("main"), "nobody can start yet")
    expect tab.texts(css(".progress dd")) == ["1", "0", "0"]
  })
}
