// A case's briefing, as a trainee first meets it and as a reminder afterward.
import icons { Icon }
import ../../src/cases { ShownCase }
import ../../src/reports
import ./labels
import ./rule_guide { RuleGuide }
import ./scores { PointsTable }

pub view StartPanel(case: ShownCase) {
  live file = case.file

  <div class="start">
    <div class="card stack">
      <h2>"Your briefing"</h2>
      <p class="story">{case.briefing.story}</p>
      <p class="contents muted">
        "The file has {labels.spread(@file, @file.cards.map(card => card.id))}, and {@file.findings.size.with_noun("possible finding", "possible findings")}."
      </p>
      if case.is_in_class {
        <div>
          <button class="primary" on.click={await Server.reports.start(case.id)}>
            "Start my report"<Icon name={icons.arrow_right}/>
          </button>
        </div>
      } else {
        <p>"You aren't in this case's class, so you can't start a report."</p>
      }
    </div>
    <div class="stack">
      <h2>"How you'll be marked"</h2>
      <RuleGuide scores_judgment={case.briefing.scores_judgment}/>
      if case.briefing.scores_judgment {
        <p>
          "Report each finding that you choose, or say that you'd follow it up. Your score is the sum of their points."
        </p>
        <PointsTable/>
      }
      <p class="muted">
        "Each finding can cite up to {case.briefing.citation_limit} cards. Nobody else sees your report until the case closes. Then its lead and the others who took part do."
      </p>
    </div>
  </div>
}

pub view FoldedBriefing(case: ShownCase) {
  <details>
    <summary>"Briefing"</summary>
    <p class="story">{case.briefing.story}</p>
    <p class="muted">"Each finding can cite up to {case.briefing.citation_limit} cards."</p>
  </details>
}
