// These tests break each rule in `State.rules` on purpose. The mutations never do, so nothing else
// would notice if a rule were weakened or removed. Each names the rule that it expects, so that
// another can't stand in for it.
import calls { SavedText }
import ../share/case_file {
  Card, CardDetails, CardId, Finding, Heading, Source, SourceDetails, SourceId, Statement,
}

// Lea and Max are leads, Ada is an admin, and anyone else is a trainee.
table role_of(user_id: Str) -> Role {
  "lea" or "max" => :lead
  "ada"          => :admin
  else           => :trainee
}

fn leas_case(stage: Stage = :draft) -> Case {
  Case {
    lead_id: "lea",
    briefing: Briefing { factory: "Heron", citation_limit: 2 },
    stage,
    since: Moment.epoch(),
  }
}

// Source 1 has cards 2 and 3, source 7 has card 4, and the findings are -5 and -6.
fn small_file() -> CaseFile {
  CaseFile {
    sources: [source(1, "Payroll sheet"), source(7, "Amina")],
    cards: [card(2, from: 1), card(3, from: 1), card(4, from: 7)],
    findings: [finding(-5, "Low pay"), finding(-6, "Late pay")],
    last_id: 7,
  }
}

fn source(id: Int, name: Heading) -> Source {
  Source { id: SourceId(id), details: SourceDetails { name } }
}

fn card(id: Int, from: Int) -> Card {
  details = CardDetails { source: SourceId(from), title: "March", evidence: "Unpaid" }
  Card { id: CardId(id), details }
}

fn finding(id: Int, statement: Statement) -> Finding {
  Finding { id: FindingId(id), topic: :pay, statement }
}

fn links(cards: [Int], to: Int) -> Set<Link> {
  Set.of(cards.map(n => Link { card: CardId(n), finding: FindingId(to) }))
}

fn leas_notes(cards: [Int], to: Int = -5) -> Private<Notes> {
  Private("lea", Notes { supports: links(cards, to) })
}

// Lea's case, whose id is "1" and whose class is Ann and Ada. `anns` is Ann's attempt at it, if she
// has started.
fn saved(stage: Stage = :draft, anns: Attempt? = none, deadline: Moment? = none) -> State {
  var db = State {}
  add_case(edit db, "1", Case { ..leas_case(stage), deadline })
  put_class(edit db, ["ann", "ada"])
  if anns is some(attempt) {
    put_report(edit db, "ann")
    db.attempts.put(("1", "ann"), attempt)
  }

  db
}

fn add_case(edit db: State, id: Str, case: Case) {
  db.cases.put(id, case)
  db.files.put(id, small_file())
  db.notes.put(id, Private(case.lead_id, Notes { supports: links([2, 4], -5) }))
}

// Saves a report that has chosen finding -5, and cites these cards for the finding `to`.
fn put_report(edit db: State, author_id: Str, cards: [Int] = [], to: Int = -5) {
  if not db.attempts.has(("1", author_id)) { db.attempts.put(("1", author_id), Attempt {}) }
  db.reports.put(("1", author_id), Private(author_id, Report {
    findings: Set.of([FindingId(-5)]),
    citations: links(cards, to),
  }))
}

// The name of the first rule that this edit breaks, or none if it's allowed.
fn broken_rule(
  before: State,
  user_id: Str,
  now: Moment = Moment.epoch(),
  make_edit: fn(edit State),
) -> Text? {
  var after = copy before, tx = saved_state.fake_tx(user_id, now, role_of(user_id).rank())
  make_edit(edit after)
  saved_state.run_rules(before, after, edit tx)
  tx.broken_rule.map(it => Text(it.text()))
}

fn unless(is_allowed: Bool, rule: Str) -> Text? {
  if is_allowed { none } else { rule }
}

fn set_stage(edit db: State, stage: Stage) {
  _ = db.cases.update("1", case => { case.stage = stage })
}

fn set_scoring(edit db: State, scores_judgment: Bool) {
  _ = db.cases.update("1", case => { case.briefing.scores_judgment = scores_judgment })
}

test "only a lead can set someone else's name" {
  user_id = each("ann", "lea", "bo")
  expect broken_rule(saved(), user_id, db => db.names.put("ann", "Ann"))
    == unless(user_id != "bo", "only a lead can set someone else's name")
}

// ## Cases

test "only a lead starts a case, in her own name" {
  rule = "only a lead starts a case, in her own name"
  expect broken_rule(saved(), "lea", db => add_case(edit db, "2", leas_case())) is none
  expect broken_rule(saved(), "max", db => add_case(edit db, "2", leas_case())) == rule
  anns_case = Case { ..leas_case(), lead_id: "ann" }
  expect broken_rule(saved(), "ann", db => add_case(edit db, "2", anns_case)) == rule
}

test "a case can't be handed to another lead, or taken by one" {
  (user_id, stage, new_lead) = (each("lea", "max", "ada", ""), each(Stage.all), each("max", "ada"))
  taken = Case { ..leas_case(stage), lead_id: new_lead }
  expect broken_rule(saved(stage), user_id, db => db.cases.put("1", taken))
    == "a case keeps its lead"
}

test "a case starts as a draft, and is open before it closes" {
  rule = "a case starts as a draft, and is open before it closes"
  unwritten = leas_case(each(:open, :closed))
  expect broken_rule(saved(), "lea", db => add_case(edit db, "2", unwritten)) == rule
  expect broken_rule(saved(), "lea", db => set_stage(edit db, :closed)) == rule
}

test "a lead who has been made a trainee can't open her case, but can close it or take it back" {
  (from, to) =
    each((Stage.draft, Stage.open), (Stage.open, Stage.draft), (Stage.open, Stage.closed))
  var before = State {}
  add_case(edit before, "1", Case { ..leas_case(from), lead_id: "bo" })
  expect broken_rule(before, "bo", db => set_stage(edit db, to))
    == unless(to is not :open, "only someone who is still a lead opens a case")
}

test "a case only opens if a finding could earn credit" {
  var before = saved()
  before.notes.put("1", leas_notes([2, 3]))
  expect broken_rule(before, "lea", db => set_stage(edit db, :open))
    == "a case only opens if a finding could earn credit"
}

test "a case only opens if its findings' ids are random" {
  var before = saved()
  findings = [finding(-5, "Low pay"), finding(6, "Late pay")]
  before.files.put("1", CaseFile { ..small_file(), findings })
  expect broken_rule(before, "lea", db => set_stage(edit db, :open))
    == "a case only opens if its findings' ids are random"
}

fn set_deadline(edit db: State, deadline: Moment?) {
  _ = db.cases.update("1", case => { case.deadline = deadline })
}

test "once its deadline has passed, even a case's lead can only close it" {
  (deadline, now) = (Moment.epoch() + 1h, Moment.epoch() + each(3_599_999ms, 1h, 2h))
  before = saved(:open, deadline: deadline)
  expected = unless(now < deadline, "once its deadline has passed, a case can only close")
  expect broken_rule(before, "lea", now, db => set_deadline(edit db, deadline + 9h)) == expected
  expect broken_rule(before, "lea", now, db => set_deadline(edit db, none)) == expected
  expect broken_rule(before, "lea", now, db => set_stage(edit db, :draft)) == expected
  expect broken_rule(before, "lea", now, db => set_stage(edit db, :closed)) is none
}

test "a new deadline is in the future" {
  (now, deadline) = (Moment.epoch() + 1h, Moment.epoch() + each(0s, 1h, 3_600_001ms))
  expect broken_rule(saved(:open), "lea", now, db => set_deadline(edit db, deadline))
    == unless(now < deadline, "a new deadline is in the future")
}

test "a file and its notes only change in their lead's draft" {
  rule = "a file and its notes only change in their lead's draft"
  (user_id, stage) = (each("lea", "max", "ada", "ann", ""), each(Stage.all))
  (before, expected) = (saved(stage), unless(user_id == "lea" and stage is :draft, rule))
  other_file = CaseFile { ..small_file(), last_id: 99 }
  expect broken_rule(before, user_id, db => db.files.put("1", other_file)) == expected
  expect broken_rule(before, user_id, db => db.notes.put("1", leas_notes([2]))) == expected
  expect broken_rule(before, user_id, db => db.notes.put("2", leas_notes([2]))) == rule
}

const by_its_lead: Str = "only its lead changes a case, but an admin or its deadline can close it"

test "only its lead changes a case, but an admin can close it" {
  user_id = each("lea", "max", "ada", "ann", "")
  expect broken_rule(saved(:draft), user_id, db => set_stage(edit db, :open))
    == unless(user_id == "lea", by_its_lead)
  expect broken_rule(saved(:open), user_id, db => set_stage(edit db, :draft))
    == unless(user_id == "lea", by_its_lead)
  expect broken_rule(saved(:open), user_id, db => set_stage(edit db, :closed))
    == unless(user_id is "lea" | "ada", by_its_lead)
  expect broken_rule(saved(:draft), "ada", db => set_stage(edit db, :closed)) == by_its_lead
}

test "an admin who is taking part in a case can't close it" {
  var before = saved(:open)
  put_report(edit before, "ada")
  expect broken_rule(before, "ada", db => set_stage(edit db, :closed)) == by_its_lead

  // Nor can they start and close it in one change.
  expect broken_rule(saved(:open), "ada", db => {
    put_report(edit db, "ada")
    set_stage(edit db, :closed)
  }) == by_its_lead
}

test "a closed case never changes" {
  rule = "a closed case never changes"
  expect broken_rule(saved(:closed), "lea", db => set_stage(edit db, :open)) == rule
  expect broken_rule(saved(:closed), "ada", db => set_stage(edit db, :open)) == by_its_lead
  expect broken_rule(saved(:closed), "lea", db => db.cases.remove("1")) == rule
}

test "an open case isn't deleted, and keeps its briefing" {
  rule = "an open case isn't deleted, and keeps its briefing"
  renamed = Case { ..leas_case(:open), briefing: Briefing { factory: "Egret" } }
  expect broken_rule(saved(:open), "lea", db => db.cases.put("1", renamed)) == rule
  expect broken_rule(saved(:open), "lea", db => set_scoring(edit db, true)) == rule
  expect broken_rule(saved(:open), "lea", db => db.cases.remove("1")) == rule
}

test "a case that someone has started isn't made a draft" {
  expect broken_rule(saved(:open, Attempt {}), "lea", db => set_stage(edit db, :draft))
    == "a case that someone has started isn't made a draft"
}

// ## Classes

fn put_class(edit db: State, people: [Text], case_id: Str = "1") {
  db.classes.put(case_id, Class { chosen: Set.of(people) })
}

const by_a_lead: Str =
  "only its lead changes a class, while she's a lead and the case has time left"

test "only its lead adds to a class or takes from it, and not once the case has closed" {
  (user_id, stage) = (each("lea", "max", "ada", "ann", ""), each(Stage.all))
  before = saved(stage)
  expected = unless(user_id == "lea" and stage is not :closed, by_a_lead)
  expect broken_rule(before, user_id, db => put_class(edit db, ["ann", "zed"])) == expected
  expect broken_rule(before, user_id, db => put_class(edit db, [])) == expected
  expect broken_rule(before, user_id, db => db.classes.remove("1")) == expected
}

test "a class doesn't change from its deadline on, or while its lead is a trainee" {
  (deadline, now) = (Moment.epoch() + 1h, Moment.epoch() + each(3_599_999ms, 1h, 2h))
  expect broken_rule(saved(:open, deadline: deadline), "lea", now, db => put_class(edit db, [
    "zed",
  ])) == unless(now < deadline, by_a_lead)

  var demoted = State {}
  add_case(edit demoted, "1", Case { ..leas_case(), lead_id: "bo" })
  expect broken_rule(demoted, "bo", db => put_class(edit db, ["zed"])) == by_a_lead
}

test "a case begins with an empty class" {
  expect broken_rule(saved(), "lea", db => {
    add_case(edit db, "2", leas_case())
    put_class(edit db, ["ann"], "2")
  }) == by_a_lead
}

test "a class has its case, whose lead isn't in it" {
  rule = "a class has its case, whose lead isn't in it"
  expect broken_rule(saved(), "lea", db => put_class(edit db, ["lea"])) == rule

  expect broken_rule(saved(), "lea", db => {
    db.cases.remove("1")
    db.files.remove("1")
    db.notes.remove("1")
  }) == rule
}

// ## Reports

const by_its_author: Str = "only its author changes a report, while its case is open"

test "only its author changes a report, while its case is open" {
  (user_id, stage) = (each("ann", "bo", "lea", "ada", ""), each(Stage.all))
  (started, expected) =
    (saved(stage, Attempt {}), unless(user_id == "ann" and stage is :open, by_its_author))
  handed_in = Attempt { is_handed_in: true }
  expect broken_rule(saved(stage), user_id, db => put_report(edit db, "ann")) == expected
  expect broken_rule(started, user_id, db => put_report(edit db, "ann", [2])) == expected
  expect broken_rule(started, user_id, db => db.attempts.put(("1", "ann"), handed_in)) == expected
  expect broken_rule(started, user_id, db => db.attempts.remove(("1", "ann"))) == by_its_author
  expect broken_rule(started, user_id, db => db.reports.remove(("1", "ann"))) == by_its_author
  expect broken_rule(saved(stage), "lea", db => put_report(edit db, "lea")) == by_its_author
}

test "only someone in its class starts a case" {
  user_id = each("ann", "ada", "zed", "max")
  expect broken_rule(saved(:open), user_id, db => put_report(edit db, user_id))
    == unless(user_id is "ann" | "ada", "only someone in its class starts a case")
}

test "a report doesn't change while it's handed in" {
  before = saved(:open, Attempt { is_handed_in: true })
  expect broken_rule(before, "ann", db => put_report(edit db, "ann", [2]))
    == "a report doesn't change while it's handed in"
}

test "from its deadline on, a case takes no reports, and anyone's change may close it" {
  (deadline, now) = (Moment.epoch() + 1h, Moment.epoch() + each(3_599_999ms, 1h, 2h))
  before = saved(:open, deadline: deadline)
  expect broken_rule(before, "", now, db => set_stage(edit db, :closed))
    == unless(now >= deadline, by_its_lead)
  expect broken_rule(before, "ann", now, db => put_report(edit db, "ann"))
    == unless(now < deadline, by_its_author)
}

test "a report cites its case's cards, within the limit" {
  (before, rule) = (saved(:open), "a report cites its case's cards, within the limit")
  expect broken_rule(before, "ann", db => put_report(edit db, "ann", [2, 3])) is none
  expect broken_rule(before, "ann", db => put_report(edit db, "ann", [2, 3, 4])) == rule
  expect broken_rule(before, "ann", db => put_report(edit db, "ann", [9])) == rule
  expect broken_rule(before, "ann", db => put_report(edit db, "ann", [2], to: -6)) == rule
}

test "follow-ups are of chosen findings, in a case that scores judgment" {
  (scores_judgment, finding, length) = (each(true, false), FindingId(each(-5, -6)), each(300, 301))
  var before = saved(:open, Attempt {})
  set_scoring(edit before, scores_judgment)
  chosen = Report { findings: Set.of([FindingId(-5)]) }
  followed_up = Private("ann", Report { ..chosen, follow_ups: Set.of([finding]) })
  next_steps = Map.of([finding], id => (id, SavedText { text: "é".repeat(length) }))
  with_step = Private("ann", Report { ..chosen, next_steps })

  rule = "follow-ups are of chosen findings, in a case that scores judgment"
  is_allowed = scores_judgment and chosen.findings.has(finding)
  expect broken_rule(before, "ann", db => db.reports.put(("1", "ann"), followed_up))
    == unless(is_allowed, rule)
  expect broken_rule(before, "ann", db => db.reports.put(("1", "ann"), with_step))
    == unless(is_allowed and length == 300, rule)
}

test "someone has a report just if they've started" {
  key: ReportKey = ("1", "ann")
  rule = "someone has a report just if they've started"
  expect broken_rule(saved(:open), "ann", db => db.attempts.put(key, Attempt {})) == rule
  expect broken_rule(saved(:open), "ann", db => db.reports.put(key, Private("ann", Report {})))
    == rule
}

// ## Files and notes

fn broken_by_file(file: CaseFile) -> Text? {
  broken_rule(saved(), "lea", db => db.files.put("1", file))
}

test "every card has a source, and no id is used twice" {
  (file, rule) = (small_file(), "every card has a source, and no id is used twice")
  expect broken_by_file(CaseFile { ..file, sources: [] }) == rule
  expect broken_by_file(CaseFile { ..file, cards: file.cards + file.cards }) == rule
  expect broken_by_file(CaseFile { ..file, last_id: 3 }) == rule

  // A finding may be given any negative id.
  expect broken_by_file(CaseFile { ..file, cards: file.cards + [card(-1, from: 1)] }) == rule
}

test "no source or finding is entered twice" {
  (file, rule) = (small_file(), "no source or finding is entered twice")
  sources = [source(1, "Payroll sheet"), source(7, each("Payroll sheet", " payroll  SHEET "))]
  expect broken_by_file(CaseFile { ..file, sources }) == rule
  expect broken_by_file(CaseFile {
    ..file,
    findings: [finding(-5, "Low pay"), finding(-6, "low pay")],
  }) == rule
}

test "saved names that differ only by a no-break space break no rule, or a server couldn't start" {
  sources = [source(1, "Payroll sheet"), source(7, "Payroll\u{a0}sheet")]
  expect broken_by_file(CaseFile { ..small_file(), sources }) is none
}

test "the notes name only their file's cards and findings" {
  (file, rule) = (small_file(), "the notes name only their file's cards and findings")
  explained = Notes { explanations: Map.of([9], n => (FindingId(n), "It's gone.")) }
  for notes in [leas_notes([9]), leas_notes([2], to: 9), Private("lea", explained)] {
    expect broken_rule(saved(), "lea", db => db.notes.put("1", notes)) == rule
  }

  expect broken_by_file(CaseFile { ..file, cards: [card(2, from: 1)] }) == rule
  expect broken_by_file(CaseFile { ..file, findings: [finding(-6, "Late pay")] }) == rule
}

test "a case has its file and its lead's notes" {
  rule = "a case has its file and its lead's notes"
  expect broken_rule(saved(), "lea", db => db.cases.put("2", leas_case())) == rule
  expect broken_rule(saved(), "lea", db => db.cases.remove("1")) == rule
  expect broken_rule(saved(), "lea", db => db.files.remove("1")) == rule
  expect broken_rule(saved(), "lea", db => db.notes.remove("1")) == rule
  expect broken_rule(saved(), "lea", db => db.notes.put("1", Private("max", Notes {}))) == rule
}
