// A trainee's report, as they build it. It counts the sources that they've cited, but it can't know
// which cards really support a finding.
import icons { Icon }
import ../../share/case_file { Card, CaseFile, Finding, FindingId }
import ../../share/report { Link, Report, Stance }
import ../../src/cases { ShownCase }
import ../../src/reports { OwnReport }
import ./changes
import ./dropping
import ./evidence { EvidenceBoard }
import ./labels
import ./next_steps { NextStep, NextStepField, UnsavedSteps }
import ./optimistic
import ./scores { PointsTable }
import ./workbench { CardChips, FindingHeading, FindingNumbers, LinkMenu, Workbench }

pub view ReportBuilder(case: ShownCase, own: OwnReport) {
  task end_undos_on_leaving {
    on_exit(() => dropping.end_failed_undos(case.id))
    await until false
  }

  <Workbench side_title="My report">
    view evidence() {
      <EvidenceBoard file={case.file}>
        view card_footer(card) { <CiteMenu case={case} own={own} card={card}/> }
      </EvidenceBoard>
    }
    view side() {
      <ReportHeading case_id={case.id} own={own}/>
      if case.briefing.scores_judgment {
        <details open><summary>"Points"</summary><PointsTable/></details>
        <div class="unsaved"><UnsavedSteps/></div>
      }
      for finding in case.file.findings if own.report.findings.has(finding.id) {
        <ChosenFinding case={case} own={own} finding={finding}/>
      }
      if not own.is_handed_in { <OtherFindings case={case} report={own.report}/> }
    }
  </Workbench>
}

fn citing(file: CaseFile, card: Card, finding: FindingId, is_cited: Bool) -> Text {
  (label, number) = (labels.card_label(file, card), labels.finding_number(file, finding))
  if is_cited {
    "Citing {label} for finding {number}"
  } else {
    "Taking {label} off finding {number}"
  }
}

view CiteMenu(case: ShownCase, own: OwnReport, card: Card) {
  live cited_for = case.file.findings.map(finding => finding.id).filter(finding => {
    link = Link { card: card.id, finding }
    optimistic.latest(case.id, it => it.is_linked(link)) else own.report.citations.has(link)
  })

  <FindingNumbers file={case.file} linked={@cited_for}/>
  if not own.is_handed_in {
    <span class="end">
      <LinkMenu
        file={case.file}
        card={card}
        verb="Cite for"
        linked={@cited_for}
        on.choose={optimistic.save_in_background(
          case.id,
          citing(case.file, card, value.finding, value.is_linked),
          :cite(Link { card: card.id, finding: value.finding }, value.is_linked),
        )}
      />
    </span>
  }
}

fn take_back(case_id: Text) {
  await changes.save(case_id, "Taking the report back", () => {
    await Server.reports.set_handed_in(case_id, false)
  })
}

view ReportHeading(case_id: Text, own: OwnReport) {
  <header class="row">
    <hgroup>
      <h2>"My report"</h2>
      <p>"{own.report.findings.size.with_noun("finding", "findings")}, saved as you go"</p>
    </hgroup>
    if own.is_handed_in {
      <button class="end" on.click={await take_back(case_id)}>"Take it back"</button>
    } else {
      <button
        class="primary end"
        disabled={changes.hand_in.running}
        on.click={changes.hand_in(case_id)}
      >
        "Hand it in"
      </button>
    }
  </header>
  if own.is_handed_in {
    <p class="alert success" role="status">
      "Handed in. Your marks will appear here when the case closes."
    </p>
  } else if own.report.findings.is_empty() {
    <p class="empty">
      "When a card backs up one of the findings below, press its “Cite for” button."
    </p>
  }
}

view ChosenFinding(case: ShownCase, own: OwnReport, finding: Finding) {
  live cards = own.report.cards_for(finding.id)
  live number = labels.finding_number(case.file, finding.id)
  live stance =
    optimistic.latest(case.id, it => it.stance_on(finding.id)) else own.report.stance_on(finding.id)
  live sources_needed = if @stance is :report { 2 } else { 1 }

  fn take_off(card: Card) {
    link = Link { card: card.id, finding: finding.id }
    await optimistic.save(case.id, citing(case.file, card, finding.id, false), :cite(link, false))
  }

  <article class="side-finding">
    <FindingHeading file={case.file} finding={finding}>
      if not own.is_handed_in {
        <button
          class="ghost small"
          aria-label="Drop finding {@number}"
          on.click={dropping.drop_finding(case.id, finding.id, @number)}
        >
          "Drop"
        </button>
      }
    </FindingHeading>
    <CardChips file={case.file} cards={@cards}>
      view button(card) {
        if not own.is_handed_in {
          <button
            class="plain uncite"
            aria-label="Take {labels.card_label(case.file, card)} off finding {@number}"
            on.click={await take_off(card)}
          >
            <Icon name={icons.x}/>
          </button>
        }
      }
    </CardChips>
    <small
      class="spread muted"
      class.warning={labels.sources_of(case.file, @cards).size < @sources_needed}
    >
      {labels.spread(case.file, @cards)}
      if @cards.size >= case.briefing.citation_limit { ", which is the most cards allowed" }
    </small>
    if case.briefing.scores_judgment {
      if own.is_handed_in {
        <div><span class="stance badge">{@stance.label}</span></div>
      } else {
        <StanceSwitch
          number={@number}
          stance={@stance}
          on.switch={optimistic.save_in_background(
            case.id,
            "Switching finding {@number} to {value.label}",
            :switch(finding.id, value),
          )}
        />
      }
    }
    if @stance is :follow_up {
      saved = own.report.next_step_for(finding.id)
      if own.is_handed_in {
        <NextStep text={saved.text}/>
      } else {
        <NextStepField
          case_id={case.id}
          finding={finding.id}
          number={@number}
          saved={saved}
          is_locked={changes.hand_in.running or dropping.is_busy(case.id, finding.id)}
        />
      }
    }
  </article>
}

view StanceSwitch(number: Int, stance: Stance, on.switch: Stance) {
  <div class="stance-switch segmented">
    for choice in Stance.all {
      <button
        class="small"
        aria-label="{choice.label} finding {number}"
        aria-pressed={choice == stance}
        on.click={on.switch(choice)}
      >
        {choice.label}
      </button>
    }
  </div>
}

view OtherFindings(case: ShownCase, report: Report) {
  live others = case.file.findings.filter(finding => not report.findings.has(finding.id))

  fn add(finding: FindingId, number: Int) {
    await changes.save(case.id, "Adding finding {number}", () => {
      _ = await Server.reports.set_chosen(case.id, finding, true)
    })
  }

  if not @others.is_empty() {
    <h3 class="eyebrow">"Possible findings"</h3>
    <ul class="other-findings">
      for finding in @others {
        number = labels.finding_number(case.file, finding.id)
        <li>
          <FindingHeading file={case.file} finding={finding}>
            <button
              class="ghost small"
              aria-label="Add finding {number}"
              on.click={await add(finding.id, number)}
            >
              <Icon name={icons.plus}/>
              "Add"
            </button>
          </FindingHeading>
        </li>
      }
    </ul>
  }
}
