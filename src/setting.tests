// A case's "Score judgment" setting.
import test_tabs { css }
import server/scenarios { TestClient }
import ./cases
import ./heron
import ./main { play }
import ./people { invited }
import ./requests

with scenarios, test_tabs

fn is_on(lead: TestClient, id: Str) -> Bool {
  lead.send(Server.cases.get(id)).briefing.scores_judgment
}

test "a new case and the sample score judgment, until their lead turns that off" {
  play(() => {
    lea = invited("lea", :lead).0
    tab = lea.open_tab("/")
    if each(true, false) {
      tab.click("New case")
      tab.type("Factory", "Heron Knitwear")
      tab.click("Start the draft")
    } else {
      tab.click("Load a sample case")
    }

    id = copy lea.send(Server.cases.list())[0].id
    expect is_on(lea, id)
    tab.click("More for this case")
    tab.click("Edit the briefing")
    expect tab.is_checked("Score judgment")
    tab.click("Score judgment")
    tab.click("Save")
    expect not is_on(lea, id)
  })
}

test "the setting only changes on a draft, and a copy keeps it" {
  play(() => {
    (case, was_on) = (heron.drafted(), each(true, false))
    requests.set_scoring(case.lead, case.id, was_on)
    case.open()
    if each(true, false) { case.close() }
    expect requests.set_scoring(case.lead, case.id, not was_on) fails e
      and e.message.starts_with("This case has been opened")

    copied = case.lead.send(Server.cases.duplicate(case.id))
    expect is_on(case.lead, copied) == was_on
    requests.set_scoring(case.lead, copied, not was_on)
    expect is_on(case.lead, copied) != was_on and is_on(case.lead, case.id) == was_on
  })
}

test "where a case scores judgment, the guide says that a credit takes reporting" {
  play(() => {
    (case, scores_judgment) = (heron.drafted(), each(true, false))
    requests.set_scoring(case.lead, case.id, scores_judgment)
    case.open()
    promise = if scores_judgment {
      "It earns a credit if you report it."
    } else {
      "It earns a credit."
    }

    expect case.classmate("ann").open_tab(case.address()).texts(css(".rule-guide small"))[0]
      == "Supporting cards from two or more sources. {promise}"
  })
}
