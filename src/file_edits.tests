import server/saved_state

fn new_tx() -> Tx { saved_state.fake_tx("lea", Moment.epoch()) }

fn card_from(source: SourceId) -> CardDetails {
  CardDetails { source, title: "March", evidence: "Nobody was paid." }
}

test "a source can't be entered twice, however it's typed" {
  var file = CaseFile {}
  _ = add_source(edit file, SourceDetails { name: "Payroll sheet" })
  again = SourceDetails { name: each("Payroll sheet", " payroll  SHEET "), kind: :interview }
  expect add_source(edit file, again) fails e and e.message.contains("already has a source")

  walk = add_source(edit file, SourceDetails { name: "Floor walk" })
  expect put_source(edit file, Source { id: walk, details: again }) fails _
}

test "a name that's pasted with a no-break space is still the same source" {
  var file = CaseFile {}
  _ = add_source(edit file, SourceDetails { name: "Payroll sheet" })
  expect add_source(edit file, SourceDetails { name: "Payroll\u{a0}sheet" }) fails e
    and e.message.contains("already has a source")
}

// Every character that has this Unicode property.
fn chars_with(property: Str) -> List<Char> {
  ends = unicode.property_ranges(property) else panic("Unicode has that property")
  var chars = List<Char>()
  for pair in ends.chunks(2) {
    for code in pair[0]..=pair[1] { chars.push(Char(u32(code))) }
  }

  chars
}

// How many of the four ways to enter a name accept `second`, in a case that has `first`.
fn ways_to_enter(first: case_file.Heading, second: case_file.Heading) -> Int {
  var file = CaseFile {}, tx = new_tx()
  _ = add_source(edit file, SourceDetails { name: first })
  _ = add_finding(edit file, edit tx, :pay, first)
  spare_source = add_source(edit file, SourceDetails { name: "Spare" })
  spare_finding = add_finding(edit file, edit tx, :pay, "Spare")

  details = SourceDetails { name: second }
  reworded = Finding { id: spare_finding, topic: :hours, statement: second }
  [
    is_accepted(file, it => { _ = add_source(edit it, details) }),
    is_accepted(file, it => put_source(edit it, Source { id: spare_source, details })),
    is_accepted(file, it => { _ = add_finding(edit it, edit tx, :hours, second) }),
    is_accepted(file, it => put_finding(edit it, reworded)),
  ].count(it => it)
}

fn is_accepted(take file: CaseFile, change: fn(edit CaseFile) fails calls.CallError) -> Bool {
  change(edit file) catch _ { return false }
  true
}

test "no kind of space makes a second source or finding" {
  for space in chars_with("White_Space") {
    for name in ["Gate{space}log", "Gate {space}log", "{space}Gate log{space}"] {
      expect ways_to_enter("Gate log", name) == 0 and ways_to_enter(name, "GATE LOG") == 0
    }
  }
}

test "no invisible character makes a second source or finding" {
  set_time_limit(2m)
  for unseen in chars_with("Default_Ignorable_Code_Point") {
    for name in ["{unseen}Café log", "Cafe{unseen}\u{301} log", "Café {unseen} log {unseen}"] {
      expect ways_to_enter("Café log", name) == 0
    }
  }
}

test "names that read differently are different sources and findings" {
  expect ways_to_enter("Line 2 log", each("Line 3 log", "Line 2log", "Líne 2 log", "Line ² log"))
    == 4
  expect ways_to_enter("রিনা", "রানা") == 4
}

test "a source keeps its place when it's renamed" {
  var file = CaseFile {}
  first = add_source(edit file, SourceDetails { name: "payroll" })
  _ = add_source(edit file, SourceDetails { name: "Floor walk" })
  put_source(edit file, Source { id: first, details: SourceDetails { name: "Payroll" } })
  expect file.sources.map(it => Text(it.details.name)) == ["Payroll", "Floor walk"]
}

test "a card always has a source" {
  var file = CaseFile {}
  payroll = add_source(edit file, SourceDetails { name: "Payroll" })
  march = add_card(edit file, card_from(payroll))
  expect remove_source(edit file, payroll) fails e and e.message.contains("still has cards")

  remove_card(edit file, march)
  remove_source(edit file, payroll)
  expect add_card(edit file, card_from(payroll)) fails e
    and e.message == "That source has been deleted."
}

test "a deleted card's id isn't given to the next" {
  var file = CaseFile {}
  payroll = add_source(edit file, SourceDetails { name: "Payroll" })
  first = add_card(edit file, card_from(payroll))
  remove_card(edit file, first)
  expect add_card(edit file, card_from(payroll)) != first
}

test "findings are listed by topic and then alphabetically, and none comes twice" {
  var file = CaseFile {}, tx = new_tx()
  _ = add_finding(edit file, edit tx, :safety, "An exit is locked")
  _ = add_finding(edit file, edit tx, :pay, "Wages are late")
  _ = add_finding(edit file, edit tx, :pay, "overtime is unpaid")
  expect file.findings.map(it => Text(it.statement))
    == ["overtime is unpaid", "Wages are late", "An exit is locked"]
  expect add_finding(edit file, edit tx, :hours, "wages are late") fails _
}

test "a file holds 20 sources, 100 cards and 30 findings, and no more" {
  var file = CaseFile {}, tx = new_tx()
  for n in 0..20 {
    _ = add_source(edit file, SourceDetails { name: "Source {n}" })
  }

  card = card_from(file.sources[0].id)
  for _ in 0..100 { _ = add_card(edit file, card) }
  for n in 0..30 { _ = add_finding(edit file, edit tx, :pay, "Finding {n}") }
  expect file.is_sound()

  expect add_source(edit file, SourceDetails { name: "One more" }) fails _
  expect add_card(edit file, card) fails _
  expect add_finding(edit file, edit tx, :pay, "One more") fails _
}

test "findings that are added in one change, as the sample's are, get ids in no order" {
  var file = CaseFile {}, tx = new_tx()
  ids = List.filled_by(30, n => Int(add_finding(edit file, edit tx, :pay, "Finding {n}")))
  rises = List.filled_by(29, i => ids[i] < ids[i + 1]).count(it => it)
  expect 5 <= rises <= 24
}
