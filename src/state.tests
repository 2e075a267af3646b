// These tests break each rule in `State.rules` on purpose. The mutations never do, so nothing else
// would notice if a rule were weakened or removed.

// Lea and Max are leads, Ada is an admin, and anyone else is a trainee.
table role_of(user_id: Str) -> Role {
  "lea" or "max" => :lead
  "ada"          => :admin
  else           => :trainee
}

fn leas_case() -> Case {
  Case { lead_id: "lea", briefing: Briefing { factory: "Heron" } }
}

// Returns whether the rules let `user_id` make this edit, starting from a State with Lea's case.
fn is_allowed(user_id: Str, make_edit: fn(edit State)) -> Bool {
  var before = State {}
  before.cases.insert("1", leas_case())
  var after = copy before
  var tx = saved_state.fake_tx(user_id, Moment.epoch(), role_of(user_id).rank())
  make_edit(edit after)
  saved_state.run_rules(before, after, edit tx)
  tx.broken_rule is none
}

test "only a lead can set someone else's name" {
  expect is_allowed(each("ann", "lea"), db => db.names.put("ann", "Ann"))
  expect not is_allowed("bo", db => db.names.put("ann", "Ann"))
}

test "only a lead starts a case, in her own name" {
  expect is_allowed("lea", db => db.cases.put("2", leas_case()))
  expect not is_allowed("max", db => db.cases.put("2", leas_case()))
  expect not is_allowed("ann", db => db.cases.put("2", Case { ..leas_case(), lead_id: "ann" }))
}
