import server/saved_state

fn new_tx() -> Tx { saved_state.fake_tx("lea", Moment.epoch()) }

fn card_from(source: SourceId) -> CardDetails {
  CardDetails { source, title: "March", evidence: "Nobody was paid." }
}

test "a source can't be entered twice, however it's typed" {
  var file = CaseFile {}
  _ = add_source(edit file, SourceDetails { name: "Payroll sheet" })
  again = SourceDetails { name: each("Payroll sheet", " payroll  SHEET "), kind: :interview }
  expect add_source(edit file, again) fails e and e.message.contains("already has a source")

  walk = add_source(edit file, SourceDetails { name: "Floor walk" })
  expect put_source(edit file, Source { id: walk, details: again }) fails _
}

test "a name that's pasted with a no-break space is still the same source" {
  var file = CaseFile {}
  _ = add_source(edit file, SourceDetails { name: "Payroll sheet" })
  expect add_source(edit file, SourceDetails { name: "Payroll\u{a0}sheet" }) fails e
    and e.message.contains("already has a source")
}

test "a source keeps its place when it's renamed" {
  var file = CaseFile {}
  first = add_source(edit file, SourceDetails { name: "payroll" })
  _ = add_source(edit file, SourceDetails { name: "Floor walk" })
  put_source(edit file, Source { id: first, details: SourceDetails { name: "Payroll" } })
  expect file.sources.map(it => Text(it.details.name)) == ["Payroll", "Floor walk"]
}

test "a card always has a source" {
  var file = CaseFile {}
  payroll = add_source(edit file, SourceDetails { name: "Payroll" })
  march = add_card(edit file, card_from(payroll))
  expect remove_source(edit file, payroll) fails e and e.message.contains("still has cards")

  remove_card(edit file, march)
  remove_source(edit file, payroll)
  expect add_card(edit file, card_from(payroll)) fails e
    and e.message == "That source has been deleted."
}

test "a deleted card's id isn't given to the next" {
  var file = CaseFile {}
  payroll = add_source(edit file, SourceDetails { name: "Payroll" })
  first = add_card(edit file, card_from(payroll))
  remove_card(edit file, first)
  expect add_card(edit file, card_from(payroll)) != first
}

test "findings are listed by topic and then alphabetically, and none comes twice" {
  var file = CaseFile {}, tx = new_tx()
  _ = add_finding(edit file, edit tx, :safety, "An exit is locked")
  _ = add_finding(edit file, edit tx, :pay, "Wages are late")
  _ = add_finding(edit file, edit tx, :pay, "overtime is unpaid")
  expect file.findings.map(it => Text(it.statement))
    == ["overtime is unpaid", "Wages are late", "An exit is locked"]
  expect add_finding(edit file, edit tx, :hours, "wages are late") fails _
}

test "a file holds 20 sources, 100 cards and 30 findings, and no more" {
  var file = CaseFile {}, tx = new_tx()
  for n in 0..20 {
    _ = add_source(edit file, SourceDetails { name: "Source {n}" })
  }

  card = card_from(file.sources[0].id)
  for _ in 0..100 { _ = add_card(edit file, card) }
  for n in 0..30 { _ = add_finding(edit file, edit tx, :pay, "Finding {n}") }
  expect file.is_sound()

  expect add_source(edit file, SourceDetails { name: "One more" }) fails _
  expect add_card(edit file, card) fails _
  expect add_finding(edit file, edit tx, :pay, "One more") fails _
}

test "findings that are added in one change, as the sample's are, get ids in no order" {
  var file = CaseFile {}, tx = new_tx()
  ids = List.filled_by(30, n => Int(add_finding(edit file, edit tx, :pay, "Finding {n}")))
  rises = List.filled_by(29, i => ids[i] < ids[i + 1]).count(it => it)
  expect 5 <= rises <= 24
}
