// These tests break each rule in `State.rules` on purpose. The mutations never do, so nothing else
// would notice if a rule were weakened or removed.
import ../share/case_file { Card, CardDetails, CardId, Finding, Source, SourceDetails, SourceId }

// Lea and Max are leads, Ada is an admin, and anyone else is a trainee.
table role_of(user_id: Str) -> Role {
  "lea" or "max" => :lead
  "ada"          => :admin
  else           => :trainee
}

fn leas_case(stage: Stage = :draft) -> Case {
  Case {
    lead_id: "lea",
    briefing: Briefing { factory: "Heron", citation_limit: 2 },
    stage,
    since: Moment.epoch(),
  }
}

// Source 1 has cards 2, 3 and 4, and the findings are 5 and 6.
fn small_file() -> CaseFile {
  details = CardDetails { source: SourceId(1), title: "March", evidence: "Unpaid" }
  CaseFile {
    sources: [Source { id: SourceId(1), details: SourceDetails { name: "Payroll" } }],
    cards: [2, 3, 4].map(n => Card { id: CardId(n), details }),
    findings: [5, 6].map(n => Finding { id: FindingId(n), topic: :pay, statement: "Low pay" }),
    last_id: 6,
  }
}

// Returns whether the rules let `user_id` make this edit, while Lea's case is at that stage.
// `anns` is Ann's attempt at it, if she has started.
fn is_allowed(
  user_id: Str,
  stage: Stage = :draft,
  anns: Attempt? = none,
  make_edit: fn(edit State),
) -> Bool {
  var before = State {}
  if anns is some(attempt) { before.attempts.insert(("1", "ann"), attempt) }
  before.cases.insert("1", leas_case(stage))
  before.files.insert("1", small_file())
  before.notes.insert("1", Private("lea", Notes {}))
  passes(before, user_id, Moment.epoch(), make_edit)
}

fn passes(before: State, user_id: Str, now: Moment, make_edit: fn(edit State)) -> Bool {
  var after = copy before, tx = saved_state.fake_tx(user_id, now, role_of(user_id).rank())
  make_edit(edit after)
  saved_state.run_rules(before, after, edit tx)
  tx.broken_rule is none
}

test "only a lead can set someone else's name" {
  expect is_allowed(each("ann", "lea"), db => db.names.put("ann", "Ann"))
  expect not is_allowed("bo", db => db.names.put("ann", "Ann"))
}

test "only a lead starts a case, in her own name" {
  expect is_allowed("lea", db => db.cases.put("2", leas_case()))
  expect not is_allowed("max", db => db.cases.put("2", leas_case()))
  expect not is_allowed("ann", db => db.cases.put("2", Case { ..leas_case(), lead_id: "ann" }))
}

fn other_notes() -> Private<Notes> {
  Private("lea", Notes { supports: Set.of([Link { card: CardId(1), finding: FindingId(2) }]) })
}

test "a file and its notes only change in their lead's draft" {
  (user_id, stage) = (each("lea", "max", "ada", "ann", ""), each(Stage.all))
  may = user_id == "lea" and stage is :draft
  expect is_allowed(user_id, stage, db => db.files.put("1", CaseFile { last_id: 1 })) == may
  expect is_allowed(user_id, stage, db => db.notes.put("1", other_notes())) == may
  expect not is_allowed(user_id, stage, db => db.notes.put("2", other_notes()))
}

test "only its lead changes a case, but an admin can close it" {
  user_id = each("lea", "max", "ada", "ann", "")
  expect is_allowed(user_id, :draft, db => db.cases.put("1", leas_case(:open)))
    == (user_id == "lea")
  expect is_allowed(user_id, :open, db => db.cases.put("1", leas_case(:draft)))
    == (user_id == "lea")
  expect is_allowed(user_id, :open, db => db.cases.put("1", leas_case(:closed)))
    == (user_id is "lea" | "ada")
  expect not is_allowed("ada", :draft, db => db.cases.put("1", leas_case(:closed)))
}

test "a closed case never changes" {
  expect not is_allowed(each("lea", "ada"), :closed, db => db.cases.put("1", leas_case(:open)))
  expect not is_allowed("lea", :closed, db => db.cases.remove("1"))
}

test "an open case isn't deleted, and keeps its briefing" {
  renamed = Case { ..leas_case(:open), briefing: Briefing { factory: "Egret" } }
  expect not is_allowed("lea", :open, db => db.cases.put("1", renamed))
  expect not is_allowed("lea", :open, db => db.cases.remove("1"))
}

test "every card has a source, and no id is used twice" {
  expect not is_allowed("lea", db => db.files.put("1", CaseFile { ..small_file(), sources: [] }))
  twice = small_file().cards + small_file().cards
  expect not is_allowed("lea", db => db.files.put("1", CaseFile { ..small_file(), cards: twice }))
}

test "a case that someone has started isn't made a draft" {
  expect not is_allowed("lea", :open, Attempt {}, db => db.cases.put("1", leas_case(:draft)))
}

// Saves a report that has chosen finding 5, and cites these cards for `finding`.
fn put_report(edit db: State, author_id: Str, cards: [Int] = [], finding: Int = 5) {
  citations = Set.of(cards.map(n => Link { card: CardId(n), finding: FindingId(finding) }))
  db.reports.put(("1", author_id), Private(author_id, Report {
    findings: Set.of([FindingId(5)]),
    citations,
  }))
}

test "only its author changes a report, while its case is open" {
  (user_id, stage) = (each("ann", "bo", "lea", "ada", ""), each(Stage.all))
  may = user_id == "ann" and stage is :open
  expect is_allowed(user_id, stage, db => put_report(edit db, "ann")) == may
  expect is_allowed(user_id, stage, db => db.attempts.put(("1", "ann"), Attempt {})) == may
  expect not is_allowed(user_id, stage, Attempt {}, db => db.attempts.remove(("1", "ann")))
  expect not is_allowed("lea", stage, db => put_report(edit db, "lea"))
}

test "a report doesn't change while it's handed in" {
  expect not is_allowed(
    "ann",
    :open,
    Attempt { is_handed_in: true },
    db => put_report(edit db, "ann"),
  )
}

test "a report cites its case's cards, within the limit" {
  expect is_allowed("ann", :open, db => put_report(edit db, "ann", [2, 3]))
  expect not is_allowed("ann", :open, db => put_report(edit db, "ann", [2, 3, 4]))
  expect not is_allowed("ann", :open, db => put_report(edit db, "ann", [9]))
  expect not is_allowed("ann", :open, db => put_report(edit db, "ann", [2], finding: 6))
}

test "from its deadline on, a case takes no reports, and anyone's change may close it" {
  (deadline, now) = (Moment.epoch() + 1h, Moment.epoch() + each(3_599_999ms, 1h, 2h))
  var before = State {}
  before.cases.insert("1", Case { ..leas_case(:open), deadline })
  before.files.insert("1", small_file())

  closed = Case { ..leas_case(:closed), deadline }
  expect passes(before, "", now, db => db.cases.put("1", closed)) == (now >= deadline)
  expect passes(before, "ann", now, db => put_report(edit db, "ann")) == (now < deadline)
}

test "an admin who is taking part in a case can't close it" {
  var before = State {}
  before.cases.insert("1", leas_case(:open))
  before.attempts.insert(("1", "ada"), Attempt {})
  expect not passes(before, "ada", Moment.epoch(), db => db.cases.put("1", leas_case(:closed)))
}
