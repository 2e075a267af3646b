// Runs generated edits and reports through the server and through a plain model, which is written
// from NOTES.md and shares no code with it. The case is the one in heron.tests.
import calls { Edit }
import server/scenarios { TestClient, kill, start, wait }
import ../share/case_file { CardDetails, CardId, FindingId }
import ../share/report { Link, Score, Stance, Verdict }
import ./authoring
import ./cases
import ./debrief
import ./heron { Heron }
import ./main { play }
import ./notes
import ./reports
import ./requests
import ./stages
import ./totals { Totals }

type Card = march | april | long_days | back_door | chained_exit | first_aid
type Finding = hours | wages | exit | children  // in the order that they're listed
type Source = payroll | amina | walk
type Trainee = ann | bo

table Words | length: Int {
  few       | 9
  blank     | 0
  longest   | 300
  too_many  | 301
}

type DraftStep =
  | support(Card, Finding)
  | withdraw(Card, Finding)
  | move(Card, Source)
  | delete_card(Card)
  | delete_finding(Finding)
  | turn_scoring_off

type ReportStep =
  | cite(Trainee, Finding, Cards)
  | uncite(Trainee, Finding, Card)
  | choose(Trainee, Finding, Bool)
  | switch(Trainee, Finding, Stance)
  | write(Trainee, Finding, Words)
  // the three steps together, which chance seldom gives
  | follow_up(Trainee, Finding, Cards, Words)
  | drop_and_undo(Trainee, Finding)
  | hand_in(Trainee, Bool)
  | wait_20_minutes
  | crash

type Cards = List<Card> where it.size <= 5
type DraftSteps = List<DraftStep> where it.size <= 6
type ReportSteps = List<ReportStep> where it.size <= 16

data Model {
  sources: List<Source?> = [:payroll, :payroll, :amina, :amina, :walk, :walk],  // by card
  findings: List<Finding> = Finding.all,
  supports: List<(Card, Finding)> = [
    (:march, :hours), (:april, :hours), (:long_days, :hours), (:march, :wages), (:april, :wages),
    (:back_door, :exit), (:chained_exit, :exit),
  ],
  chosen: List<(Trainee, Finding)> = [],
  cited: List<(Trainee, Finding, Card)> = [],
  followed_up: List<(Trainee, Finding)> = [],
  next_steps: Map<(Trainee, Finding), Text> = Map(),
  handed_in: List<Trainee> = [],
  scores_judgment: Bool = true,
  is_late: Bool = false,
}

fn Model.has(self, card: Card, finding: Finding) -> Bool {
  @sources[Int(card)] is not none and @findings.has(finding)
}

fn Model.may_edit(self, who: Trainee) -> Bool { not @is_late and not @handed_in.has(who) }

fn Model.may_follow_up(self, who: Trainee, finding: Finding) -> Bool {
  @scores_judgment and @may_edit(who) and @chosen.has((who, finding))
}

fn Model.cards_for(self, who: Trainee, finding: Finding) -> List<Card> {
  Card.all.filter(card => @cited.has((who, finding, card)))
}

fn Model.verdict(self, finding: Finding, cards: [Card]) -> Verdict {
  sources = Source.all.count(source => {
    cards.any(card => @sources[Int(card)] == source and @supports.has((card, finding)))
  })

  [Verdict.unsupported, :one_source, :corroborated, :corroborated][sources]
}

fn Model.creditable(self) -> List<Finding> {
  @findings.filter(finding => @verdict(finding, Card.all) is :corroborated)
}

fn card_id(case: Heron, card: Card) -> CardId {
  [case.march, case.april, case.long_days, case.back_door, case.chained_exit, case.first_aid][Int(
    card
  )]
}

fn finding_id(case: Heron, finding: Finding) -> FindingId {
  [case.hours, case.wages, case.exit, case.children][Int(finding)]
}

fn link(case: Heron, card: Card, finding: Finding) -> Link {
  Link { card: card_id(case, card), finding: finding_id(case, finding) }
}

// Sends the call, and expects it to be accepted if the model allows it, and else refused.
fn is_sent<T: Owned>(client: TestClient, call: calls.ExportCall<T>, is_allowed: Bool) -> Bool {
  status = client.post_call(call).status()
  expect if is_allowed { status == 200 } else { status is 400 | 404 }
  is_allowed
}

fn Model.edit_draft(edit self, case: Heron, step: DraftStep) {
  (lead, file) = (case.lead, case.lead.send(Server.cases.get(case.id)).file)
  match step {
    :support(card, finding) | :withdraw(card, finding) => {
      noting = Server.notes.set_support(case.id, link(case, card, finding), step is :support(..))
      if not is_sent(lead, noting, @has(card, finding)) { return }
      @supports.retain(it => it != (card, finding))
      if step is :support(..) { @supports.push((card, finding)) }
    }
    :move(card, source) => if file.card(card_id(case, card)) is some(was) {
      moved = CardDetails { ..was.details, source: file.sources[Int(source)].id }
      _ = lead.send(Server.authoring.edit_card(case.id, was.id, Edit.of(was.details, moved)))
      @sources[Int(card)] = source
    }
    :delete_card(card) => if file.card(card_id(case, card)) is some(was) {
      lead.send(Server.authoring.delete_card(case.id, case.seen_card(was.id)))
      @sources[Int(card)] = none
    }
    :delete_finding(finding) => if file.finding(finding_id(case, finding)) is some(was) {
      lead.send(Server.authoring.delete_finding(case.id, case.seen_finding(was.id)))
      @findings.retain(it => it != finding)
    }
    :turn_scoring_off => {
      requests.set_scoring(lead, case.id, false)
      @scores_judgment = false
    }
  }
}

fn Model.report(edit self, case: Heron, class: [TestClient], deadline: Moment, step: ReportStep) {
  match step {
    :cite(who, finding, cards) => for card in cards {
      has_room = @cards_for(who, finding).size < 3 or @cited.has((who, finding, card))
      citing = Server.reports.set_cited(case.id, link(case, card, finding), true)
      if is_sent(class[Int(who)], citing, @may_edit(who) and @has(card, finding) and has_room) {
        @chosen.push((who, finding))
        @cited.push((who, finding, card))
      }
    }
    :uncite(who, finding, card) => {
      unciting = Server.reports.set_cited(case.id, link(case, card, finding), false)
      if is_sent(class[Int(who)], unciting, @may_edit(who) and @has(card, finding)) {
        @cited.retain(it => it != (who, finding, card))
      }
    }
    :choose(who, finding, is_chosen) => {
      choosing = Server.reports.set_chosen(case.id, finding_id(case, finding), is_chosen)
      if not is_sent(class[Int(who)], choosing, @may_edit(who) and @findings.has(finding)) {
        return
      }

      if is_chosen { return @chosen.push((who, finding)) }
      @chosen.retain(it => it != (who, finding))
      @cited.retain(it => it.0 != who or it.1 != finding)
      @followed_up.retain(it => it != (who, finding))
      @next_steps.retain((key, _) => key != (who, finding))
    }
    :switch(who, finding, stance) => {
      switching = Server.reports.set_stance(case.id, finding_id(case, finding), stance)
      if not is_sent(class[Int(who)], switching, @may_follow_up(who, finding)) { return }
      @followed_up.retain(it => it != (who, finding))
      if stance is :follow_up { @followed_up.push((who, finding)) }
    }
    :write(who, finding, words) => {
      text = "é".repeat(words.length)
      writing = requests.writing(class[Int(who)], case.id, finding_id(case, finding), text)
      if is_sent(
        class[Int(who)],
        writing,
        @may_follow_up(who, finding) and words is not :too_many,
      ) {
        @next_steps[(who, finding)] = text
      }
    }
    :follow_up(who, finding, cards, words) => {
      @report(case, class, deadline, :cite(who, finding, cards))
      @report(case, class, deadline, :switch(who, finding, :follow_up))
      @report(case, class, deadline, :write(who, finding, words))
    }
    :drop_and_undo(who, finding) => if @may_edit(who) and @chosen.has((who, finding)) {
      (client, id) = (class[Int(who)], finding_id(case, finding))
      dropped = client.send(Server.reports.set_chosen(case.id, id, false))
      _ = client.send(Server.reports.undo_drop(case.id, id, dropped))
    }
    :hand_in(who, is_in) => {
      if not is_sent(class[Int(who)], Server.reports.set_handed_in(case.id, is_in), not @is_late) {
        return
      }

      @handed_in.retain(it => it != who)
      if is_in { @handed_in.push(who) }
    }
    :wait_20_minutes => {
      wait(20m)
      @is_late = Clock.now() >= deadline
    }
    :crash => {
      kill()
      start([])
    }
  }
}

fn Model.expect_marks(self, case: Heron, who: Trainee, client: TestClient) {
  own = client.send(Server.debrief.reports(case.id)).filter(it => it.is_mine)[0]
  marks = own.marks
  chosen = @findings.filter(finding => @chosen.has((who, finding)))
  expect marks.chosen.map(it => it.finding) == chosen.map(it => finding_id(case, it))
  var score = 0, credits = 0
  for i, finding in chosen {
    (mark, cards) = (marks.chosen[i], @cards_for(who, finding))
    held = cards.filter(card => @supports.has((card, finding)))
    expect mark.verdict == @verdict(finding, cards)
    expect Set.of(mark.held) == Set.of(held.map(it => card_id(case, it)))
    expect Set.of(mark.stray)
      == Set.of(cards.filter(it => not held.has(it)).map(it => card_id(case, it)))

    next_step = @next_steps.get((who, finding)) else ""
    expect case.report_of(client).next_step_for(mark.finding).text == next_step
    if @followed_up.has((who, finding)) {
      expect mark.stance is :follow_up and mark.next_step == next_step
      score += if held.is_empty() { -1 } else { 1 }
    } else {
      expect mark.stance is :report and mark.next_step == ""
      score += [2, -1, -2][Int(@verdict(finding, cards))]
      credits += Int(@verdict(finding, cards) is :corroborated)
    }
  }

  overlooked = @creditable().filter(it => not chosen.has(it))
  expect marks.overlooked == overlooked.map(it => finding_id(case, it))
  expect marks.possible == @creditable().size and marks.credits() == credits

  thin = @findings.filter(finding => @verdict(finding, Card.all) is :one_source)
  missed = thin.filter(it => @scores_judgment and not chosen.has(it))
  expect marks.missed == missed.map(it => finding_id(case, it))
  scored: Score? = if @scores_judgment {
    Score { earned: score, best: 2 * @creditable().size + thin.size }
  } else {
    none
  }

  expect marks.score == scored
  expect case.lead.send(Server.totals.list()).get(own.author_id)
    == Totals { cases: 1, credits, possible: @creditable().size, score: scored }
}

test "the server accepts and marks just what a plain model does" (
  edits: DraftSteps,
  steps: ReportSteps,
) with scenarios {
  set_time_limit(5m)
  play(() => {
    case = heron.drafted()
    var model = Model {}
    for step in edits { model.edit_draft(case, step) }
    expect case.lead.send(Server.notes.list(case.id)).map(note => note.verdict)
      == model.findings.map(finding => model.verdict(finding, Card.all))

    deadline = Clock.now() + 50m
    opening = Server.stages.open(case.id, deadline)
    if not is_sent(case.lead, opening, not model.creditable().is_empty()) { return }
    class = [case.joined_and_started("ann"), case.joined_and_started("bo")]
    for step in steps { model.report(case, class, deadline, step) }

    if not model.is_late {
      expect case.lead.send(Server.totals.list()).is_empty()
      case.close()
    }

    for who in Trainee.all { model.expect_marks(case, who, class[Int(who)]) }
  })
}
