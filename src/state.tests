// These tests break each rule in `State.rules` on purpose. The mutations never do, so nothing else
// would notice if a rule were weakened or removed.
import ../share/case_file { Card, CardDetails, CardId, SourceId }

// Lea and Max are leads, Ada is an admin, and anyone else is a trainee.
table role_of(user_id: Str) -> Role {
  "lea" or "max" => :lead
  "ada"          => :admin
  else           => :trainee
}

fn leas_case() -> Case {
  Case { lead_id: "lea", briefing: Briefing { factory: "Heron" } }
}

// Returns whether the rules let `user_id` make this edit, starting from a State with Lea's case.
fn is_allowed(user_id: Str, make_edit: fn(edit State)) -> Bool {
  var before = State {}
  before.cases.insert("1", leas_case())
  before.files.insert("1", CaseFile {})
  before.notes.insert("1", Private("lea", Notes {}))
  var after = copy before
  var tx = saved_state.fake_tx(user_id, Moment.epoch(), role_of(user_id).rank())
  make_edit(edit after)
  saved_state.run_rules(before, after, edit tx)
  tx.broken_rule is none
}

test "only a lead can set someone else's name" {
  expect is_allowed(each("ann", "lea"), db => db.names.put("ann", "Ann"))
  expect not is_allowed("bo", db => db.names.put("ann", "Ann"))
}

test "only a lead starts a case, in her own name" {
  expect is_allowed("lea", db => db.cases.put("2", leas_case()))
  expect not is_allowed("max", db => db.cases.put("2", leas_case()))
  expect not is_allowed("ann", db => db.cases.put("2", Case { ..leas_case(), lead_id: "ann" }))
}

fn other_notes() -> Private<Notes> {
  Private("lea", Notes { supports: Set.of([Link { card: CardId(1), finding: FindingId(2) }]) })
}

test "only its lead changes a case's file and notes" {
  user_id = each("lea", "max", "ada", "ann", "")
  expect is_allowed(user_id, db => db.files.put("1", CaseFile { last_id: 1 })) == (user_id == "lea")
  expect is_allowed(user_id, db => db.notes.put("1", other_notes())) == (user_id == "lea")
  expect not is_allowed(user_id, db => db.notes.put("2", other_notes()))
}

test "every card has a source" {
  details = CardDetails { source: SourceId(1), title: "March", evidence: "Unpaid" }
  file = CaseFile { cards: [Card { id: CardId(2), details }], last_id: 2 }
  expect not is_allowed("lea", db => db.files.put("1", file))
}
