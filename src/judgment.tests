// What a closed case shows when it scores judgment, and what stays secret until then. These all
// start from the sample.
import test_tabs { BrowserTab, css }
import server/scenarios { TestClient }
import ./account { signed_in }
import ./debrief
import ./main { play }
import ./notes
import ./people { id_of }
import ./reports
import ./requests
import ./screen { step_for_4 }
import ./silver_heron

with scenarios, test_tabs

fn figures(tab: BrowserTab) -> List<Text> {
  tab.texts(css(".stats dt, .stats dd")).chunks(2).map(pair => pair.join(": "))
}

// The numbers of the findings in one of a marked report's lists.
fn listed(tab: BrowserTab, list: Str) -> Text {
  tab.texts(css(".{list} .finding-number")).join(" ")
}

// Each row of the class's table: name, score, credits, on one source, unsupported, overlooked,
// missed follow-ups and stray citations.
fn ranking(tab: BrowserTab) -> List<Text> {
  tab.texts(css("td a, td:not(:first-child)")).chunks(8).map(row => row.join(" "))
}

test "following up what has one source scores best, and reporting it costs points but no credit" {
  play(() => {
    case = silver_heron.opened()
    (ann, bo, cy) = (case.started_by("ann"), case.started_by("bo"), case.started_by("cy"))
    case.report_the_five(ann)
    case.follow_up(ann, 4, ["A1"])
    case.follow_up(ann, 6, ["F2"])
    case.follow_up(ann, 9, ["C2"])
    case.report_the_five(bo)
    case.report_everything(cy)
    case.close()
    expect [ann, bo, cy].map(it => it.open_tab("/").texts(css(".case-tile .badge")).join(", ")) == [
      "Score 13 of 13, 5 of 5 credits",
      "Score 10 of 13, 5 of 5 credits",
      "Score 3 of 13, 5 of 5 credits",
    ]

    bos = case.tab_for(bo)
    expect listed(bos, "missed") == "4 6 9" and bos.is_visible("Nothing was followed up.")
    expect bos.texts(css(".missed .card-chip b")) == ["A1", "A2", "F2", "F3", "C2", "C3"]
    expect bos.texts(css(".missed .explanation"))[2]
      .starts_with("The lead's note: Rina tells us twice")

    cys = case.tab_for(cy)
    expect listed(cys, "reported") == "1 3 5 8 10 4 6 9 2 7"
    expect cys.texts(css(".points"))
      == List.filled(5, Text("+2 Reported, and corroborated"))
        + List.filled(3, Text("−1 Reported on one source"))
        + List.filled(2, Text("−2 Reported with no support"))

    results = case.tab_for(case.lead)
    expect figures(results) == [
      "Reports: 3",
      "Average score: 8.7 of 13",
      "Average credits: 5.0 of 5",
      "Earned every credit: 3",
    ]
    expect results.texts(css(".legend"))[..4] == [
      "3 reported it, corroborated",
      "1 reported it with no support 2 rightly left it out",
      "3 reported it, corroborated",
      "1 followed it up 1 reported it on one source 1 missed the follow-up",
    ]
  })
}

test "follow-ups are listed apart, and say when the file had enough to report" {
  play(() => {
    case = silver_heron.opened()
    ann = case.started_by("ann")
    case.follow_up(ann, 1, ["B1", "C1"])
    case.follow_up(ann, 5, ["F1"])
    case.follow_up(ann, 7, ["F3"])
    case.follow_up(ann, 9, [])
    case.report(ann, 3, ["A2", "E3"])
    case.close()

    tab = case.tab_for(ann)
    expect figures(tab) == [
      "Score: −1 of 13",
      "Credits: 0 of 5",
      "On one source: 1",
      "Unsupported: 0",
      "Overlooked: 2",
      "Missed follow-ups: 2",
    ]
    expect ["reported", "followed-up", "overlooked", "missed"].map(list => listed(tab, list))
      == ["3", "1 5 7 9", "8 10", "4 6"]
    expect tab.texts(css(".reported .points")) == ["−1 Reported on one source"]
    expect tab.texts(css(".followed-up .points .badge")) == ["+1", "+1", "−1", "−1"]
    expect tab.texts(css(".followed-up .beam"))
      == ["Corroborated", "Rests on one source", "Unsupported", "Unsupported"]
    expect tab.texts(css(".followed-up .reason")).map(it => it.contains("had enough to report"))
      == [true, true, false, false]

    tab.click("The whole class")
    expect ranking(tab) == ["ann −1 0 1 0 2 2 2"]
    tallies = tab.texts(css(".legend"))
    expect tallies[0] == "1 followed it up" and tallies[8] == "1 followed it up with no support"
  })
}

test "a finding that nothing cited supports is told what the file had for it" {
  play(() => {
    case = silver_heron.opened(class: ["ann", "bo"])
    ann = case.started_by("ann")
    for number in [1, 4] { case.report(ann, number, ["F3"]) }
    for number in [3, 9] { case.follow_up(ann, number, ["F3"]) }
    expect case.marks_at_closing(ann) == "0 of 5, -6 of 13"

    tab = case.tab_for(ann)
    expect figures(tab)[..2] == ["Score: −6 of 13", "Credits: 0 of 5"]
    expect listed(tab, "reported") == "1 4" and listed(tab, "followed-up") == "3 9"
    expect tab.texts(css(".reason")) == [
      "The file does back this up, but not with what was cited.",
      "Nothing cited supports this, and the file has only one source that does.",
      "The file had enough to report this, but nothing cited supports it.",
      "This is worth following up, but nothing cited supports it.",
    ]
  })
}

test "each other way that a chosen finding can stand has its own reason, and says what its points are for" {
  play(() => {
    (case, is_followed_up) = (silver_heron.opened(), each(false, true))
    ann = case.started_by("ann")
    chosen: List<(Int, List<Str>)> = [(1, ["B1", "C1"]), (3, ["A2"]), (4, ["A1"]), (7, [])]
    for (number, cards) in chosen {
      if is_followed_up {
        case.follow_up(ann, number, cards)
      } else {
        case.report(ann, number, cards)
      }
    }

    case.close()
    tab = case.tab_for(ann)
    if is_followed_up {
      expect tab.texts(css(".reason")) == [
        "The file had enough to report this, and these cards would have earned a credit.",
        "The file had enough to report this. It has a second source, which wasn't cited.",
        "The whole file has only one source for this, so following it up is the right call.",
        "Nothing in the file supports this.",
      ]
      expect tab.texts(css(".points"))
        == List.filled(3, Text("+1 Followed up with support")) + ["−1 Followed up with no support"]
    } else {
      expect tab.texts(css(".reason")) == [
        "Independent sources agree, so this earns a credit.",
        "All of the support cited is from one source. The file has a second.",
        "The whole file has only one source for this, so it's worth following up but can't be reported yet.",
        "Nothing in the file supports this.",
      ]
    }
  })
}

test "reports are ranked by score and then credits, and the average can be negative" {
  play(() => {
    case = silver_heron.opened()
    (ann, bo, di) = (case.started_by("ann"), case.started_by("bo"), case.started_by("di"))
    _ = case.started_by("cy")
    case.follow_up(ann, 4, ["A1"])
    case.follow_up(ann, 6, ["F2"])
    for number in 1..=10 { case.report(bo, number, []) }
    case.report(di, 1, ["B1", "C1"])
    case.close()

    tab = case.tab_for(case.lead)
    expect figures(tab)[1] == "Average score: −4.0 of 13"
    expect ranking(tab)
      == ["di 2 1 0 0 4 3 0", "ann 2 0 0 0 5 1 0", "cy 0 0 0 0 5 3 0", "bo −20 0 0 10 0 0 0"]
  })
}

test "a score outranks credits, and a tie in both goes by name" {
  play(() => {
    case = silver_heron.opened()
    (di, cy) = (case.started_by("di"), case.started_by("cy"))
    (bo, ann) = (case.started_by("bo"), case.started_by("ann"))
    case.report_everything(ann)
    for trainee in [di, bo, cy] {
      case.report(trainee, 1, ["B1", "C1"])
      case.report(trainee, 3, ["A2", "D1"])
    }

    case.close()
    expect case.tab_for(case.lead).texts(css("td a")) == ["bo", "cy", "di", "ann"]
  })
}

test "tied names go alphabetically in a ranking by score, and capitals first in any other order" {
  play(() => {
    (case, scores_judgment) =
      (silver_heron.drafted(class: ["t9", "Zed", "t10", "ann"]), each(true, false))
    requests.set_scoring(case.lead, case.id, scores_judgment)
    case.open()
    for name in ["t9", "Zed", "t10", "ann"] { _ = case.started_by(name) }
    case.close()

    tab = case.tab_for(case.lead)
    expect tab.texts(css("td a")).join(" ")
      == if scores_judgment { "ann t9 t10 Zed" } else { "Zed ann t10 t9" }
    expect tab.texts(css("th[aria-sort]")).join(", ")
      == if scores_judgment { "Trainee 3, Score 1, Credits 2" } else { "Credits" }
    tab.click(css("th button", text: "Overlooked"))
    expect tab.texts(css("td a")).join(" ") == "Zed ann t10 t9"
  })
}

test "follow-ups and next steps are secret until closing, and a hidden next step stays so" {
  set_time_limit(3m)
  play(() => {
    case = silver_heron.opened()
    ann = case.started_by("ann")
    for number in [1, 4, 7] { case.follow_up(ann, number, ["A1"]) }
    tab = case.tab_for(ann)
    expect tab.texts(css(".spread")) == List.filled(3, Text("1 card from 1 source"))
    expect tab.count(css(".spread.warning")) == 0
    expect ann.send(Server.notes.list(case.id)).is_empty()
      and ann.send(Server.debrief.reports(case.id)).is_empty()

    tab.type("Next step for finding 1", "Count the buses.")
    tab.click("Report finding 1")
    tab.type(step_for_4, "Ask line 4 about fines.")
    tab.click("Hand it in")
    expect tab.texts(css(".next-step")) == ["Next step: Ask line 4 about fines."]

    switching = Server.reports.set_stance(case.id, case.finding(7), :follow_up)
    writing = requests.writing(ann, case.id, case.finding(7), "")
    expect ann.send(switching) fails e and e.message.contains("Take it back")
    expect ann.send(writing) fails e and e.message.contains("Take it back")

    ann.send(Server.reports.set_handed_in(case.id, false))
    ann.send(switching)
    _ = ann.send(writing)

    readers = [case.lead, case.started_by("bo"), signed_in("cy"), signed_in("admin")]
    addresses = ["/", case.address(), "/cases/{case.id}/reports/{id_of(case.lead, "ann")}"]
    expect are_sent(readers, addresses, "Ask line 4") == [false, false, false, false]
    expect are_sent(readers, addresses, "Count the buses") == [false, false, false, false]
    expect are_sent(readers, addresses, `"stance"`) == [false, false, false, false]

    case.close()
    expect are_sent(readers, addresses, "Ask line 4") == [true, true, false, false]
    expect are_sent(readers, addresses, "Count the buses") == [false, false, false, false]
    expect readers[1].open_tab(addresses[2]).texts(css(".followed-up .next-step"))
      == ["Next step: Ask line 4 about fines."]
    expect ann.send(switching) fails e and e.message.contains("has closed")
  })
}

// Whether each reader is sent these words, at any of the addresses.
fn are_sent(readers: [TestClient], addresses: [Text], words: Str) -> List<Bool> {
  readers.map(reader => addresses.any(address => {
    tab = reader.open_tab(address)
    is_sent = tab.received_text().contains(words)
    tab.close()
    is_sent
  }))
}

test "with the setting off, there's no following up, no score and no missed follow-up" {
  play(() => {
    case = silver_heron.opened(scores_judgment: false)
    cy = case.started_by("cy")
    case.report_everything(cy)
    expect case.follow_up(cy, 4, []) fails e and e.message.contains("doesn't score judgment")
    expect requests.set_scoring(case.lead, case.id, true) fails e and e.kind is :invalid
    _ = case.started_by("di")
    case.close()

    tab = case.tab_for(cy)
    expect cy.open_tab("/").texts(css(".case-tile .badge")) == ["5 of 5 credits"]
    expect figures(tab)
      == ["Credits: 5 of 5", "On one source: 3", "Unsupported: 2", "Overlooked: 0"]
    expect tab.texts(css(".debrief h2"))
      == ["Findings reported", "Well-supported findings that were overlooked"]
    expect tab.count(css(".points")) == 0

    tab.click("The whole class")
    expect figures(tab) == ["Reports: 2", "Average credits: 2.5 of 5", "Earned every credit: 1"]
    expect tab.texts(css(".legend"))[3] == "1 on one source 1 rightly left it out"
    expect tab.texts(css("th"))
      == ["Trainee", "Credits", "On one source", "Unsupported", "Overlooked", "Stray citations"]
    expect tab.count(css("option", text: "Score")) == 0 and not tab.screen().contains("Score")
  })
}
