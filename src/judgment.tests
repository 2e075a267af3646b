// The cases of the ticket "Report it, or follow it up", on the sample.
import test_tabs { BrowserTab, css }
import server/scenarios
import ./main { play }
import ./silver_heron

with scenarios, test_tabs

fn figures(tab: BrowserTab) -> List<Text> {
  tab.texts(css(".stats dt, .stats dd")).chunks(2).map(pair => pair.join(": "))
}

// The numbers of the findings in one of a marked report's lists.
fn listed(tab: BrowserTab, list: Str) -> Text {
  tab.texts(css(".{list} .finding-number")).join(" ")
}

test "following up what has one source scores best, and reporting it costs points but no credit" {
  play(() => {
    case = silver_heron.opened()
    (ann, bo, cy) = (case.started_by("ann"), case.started_by("bo"), case.started_by("cy"))
    case.report_the_five(ann)
    case.follow_up(ann, 4, ["A1"])
    case.follow_up(ann, 6, ["F2"])
    case.follow_up(ann, 9, ["C2"])
    case.report_the_five(bo)
    case.report_everything(cy)
    case.close()
    expect [ann, bo, cy].map(it => it.open_tab("/").texts(css(".case-tile .badge")).join(", ")) == [
      "Score 13 of 13, 5 of 5 credits",
      "Score 10 of 13, 5 of 5 credits",
      "Score 3 of 13, 5 of 5 credits",
    ]

    bos = case.tab_for(bo)
    expect listed(bos, "missed") == "4 6 9" and bos.is_visible("Nothing was followed up.")
    expect bos.texts(css(".missed .card-chip b")) == ["A1", "A2", "F2", "F3", "C2", "C3"]
    expect bos.texts(css(".missed .explanation"))[2]
      .starts_with("The lead's note: Rina tells us twice")

    cys = case.tab_for(cy)
    expect listed(cys, "reported") == "1 3 5 8 10 4 6 9 2 7"
    expect cys.texts(css(".points"))
      == List.filled(5, Text("+2 Reported, and corroborated"))
        + List.filled(3, Text("−1 Reported on one source"))
        + List.filled(2, Text("−2 Reported with no support"))
  })
}

test "follow-ups are listed apart, and say when the file had enough to report" {
  play(() => {
    case = silver_heron.opened()
    ann = case.started_by("ann")
    case.follow_up(ann, 1, ["B1", "C1"])
    case.follow_up(ann, 5, ["F1"])
    case.follow_up(ann, 7, ["F3"])
    case.follow_up(ann, 9, [])
    case.report(ann, 3, ["A2", "E3"])
    case.close()

    tab = case.tab_for(ann)
    expect figures(tab) == [
      "Score: −1 of 13",
      "Credits: 0 of 5",
      "On one source: 1",
      "Unsupported: 0",
      "Overlooked: 2",
      "Missed follow-ups: 2",
    ]
    expect ["reported", "followed-up", "overlooked", "missed"].map(list => listed(tab, list))
      == ["3", "1 5 7 9", "8 10", "4 6"]
    expect tab.texts(css(".reported .points")) == ["−1 Reported on one source"]
    expect tab.texts(css(".followed-up .points .badge")) == ["+1", "+1", "−1", "−1"]
    expect tab.texts(css(".followed-up .beam"))
      == ["Corroborated", "Rests on one source", "Unsupported", "Unsupported"]
    expect tab.texts(css(".followed-up .reason")).map(it => it.contains("had enough to report"))
      == [true, true, false, false]
  })
}
