// These tests break each rule in `State.rules` on purpose. The mutations never do, so nothing else
// would notice if a rule were weakened or removed.
import ../share/case_file { Card, CardDetails, CardId, SourceId }

// Lea and Max are leads, Ada is an admin, and anyone else is a trainee.
table role_of(user_id: Str) -> Role {
  "lea" or "max" => :lead
  "ada"          => :admin
  else           => :trainee
}

fn leas_case(stage: Stage = :draft) -> Case {
  Case { lead_id: "lea", briefing: Briefing { factory: "Heron" }, stage, since: Moment.epoch() }
}

// Returns whether the rules let `user_id` make this edit, while Lea's case is at that stage.
fn is_allowed(user_id: Str, stage: Stage = :draft, make_edit: fn(edit State)) -> Bool {
  var before = State {}
  before.cases.insert("1", leas_case(stage))
  before.files.insert("1", CaseFile {})
  before.notes.insert("1", Private("lea", Notes {}))
  var after = copy before
  var tx = saved_state.fake_tx(user_id, Moment.epoch(), role_of(user_id).rank())
  make_edit(edit after)
  saved_state.run_rules(before, after, edit tx)
  tx.broken_rule is none
}

test "only a lead can set someone else's name" {
  expect is_allowed(each("ann", "lea"), db => db.names.put("ann", "Ann"))
  expect not is_allowed("bo", db => db.names.put("ann", "Ann"))
}

test "only a lead starts a case, in her own name" {
  expect is_allowed("lea", db => db.cases.put("2", leas_case()))
  expect not is_allowed("max", db => db.cases.put("2", leas_case()))
  expect not is_allowed("ann", db => db.cases.put("2", Case { ..leas_case(), lead_id: "ann" }))
}

fn other_notes() -> Private<Notes> {
  Private("lea", Notes { supports: Set.of([Link { card: CardId(1), finding: FindingId(2) }]) })
}

test "a file and its notes only change in their lead's draft" {
  (user_id, stage) = (each("lea", "max", "ada", "ann", ""), each(Stage.all))
  may = user_id == "lea" and stage is :draft
  expect is_allowed(user_id, stage, db => db.files.put("1", CaseFile { last_id: 1 })) == may
  expect is_allowed(user_id, stage, db => db.notes.put("1", other_notes())) == may
  expect not is_allowed(user_id, stage, db => db.notes.put("2", other_notes()))
}

test "others can only close a case" {
  user_id = each("lea", "max", "ada", "ann", "")
  expect is_allowed(user_id, :draft, db => db.cases.put("1", leas_case(:open)))
    == (user_id == "lea")
  expect is_allowed(user_id, :open, db => db.cases.put("1", leas_case(:draft)))
    == (user_id == "lea")
  expect is_allowed(user_id, :open, db => db.cases.put("1", leas_case(:closed)))
    == (user_id is "lea" | "ada")
  expect not is_allowed("ada", :draft, db => db.cases.put("1", leas_case(:closed)))
}

test "a closed case never changes" {
  expect not is_allowed(each("lea", "ada"), :closed, db => db.cases.put("1", leas_case(:open)))
  expect not is_allowed("lea", :closed, db => db.cases.remove("1"))
}

test "an open case isn't deleted, and keeps its briefing" {
  renamed = Case { ..leas_case(:open), briefing: Briefing { factory: "Egret" } }
  expect not is_allowed("lea", :open, db => db.cases.put("1", renamed))
  expect not is_allowed("lea", :open, db => db.cases.remove("1"))
}

test "every card has a source" {
  details = CardDetails { source: SourceId(1), title: "March", evidence: "Unpaid" }
  file = CaseFile { cards: [Card { id: CardId(2), details }], last_id: 2 }
  expect not is_allowed("lea", db => db.files.put("1", file))
}
