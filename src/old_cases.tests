// Cases that an earlier version saved, whose findings' ids count up in the order they were written.
import server/backend
import server/private_rows { Private }
import server/saved_state
import ../share/briefing { Briefing }
import ../share/case_file {
  Card, CardDetails, CardId, CaseFile, Finding, FindingId, Source, SourceDetails, SourceId,
}
import ../share/report { Link }
import ./cases
import ./notes
import ./stages
import ./state { Case, Class, Notes, State }
import ./file_edits

// Lea's draft "1". She wrote her true findings first: 10 to 17 have both cards, and 18 to 25 one.
fn old_draft() -> State {
  var file = CaseFile { last_id: 25 }, written = Notes {}
  for n in 1..=2 {
    file.sources.push(Source { id: SourceId(n), details: SourceDetails { name: "Source {n}" } })
    details = CardDetails { source: SourceId(n), title: "Card {n}", evidence: "Unpaid" }
    file.cards.push(Card { id: CardId(n + 2), details })
  }

  for n in 10..=25 {
    finding = FindingId(n)
    file.findings.push(Finding { id: finding, topic: :pay, statement: "Finding {n}" })
    written.explanations[finding] = "Why {n}"
    written.supports.add(Link { card: CardId(3), finding })
    if n <= 17 { written.supports.add(Link { card: CardId(4), finding }) }
  }

  var db = State {}
  briefing = Briefing { factory: "Heron" }
  db.cases.put("1", Case { lead_id: "lea", briefing, since: Moment.epoch() })
  db.files.put("1", file)
  db.notes.put("1", Private("lea", written))
  db
}

// Each finding's words with its note, as Lea reads them.
fn read_notes(db: State, id: Str) -> List<Text> {
  lea = backend.fake_user("lea")
  file = cases.get(lea, db, id).file
  notes.list(lea, db, id).map(note => {
    statement = file_edits.finding(file, note.finding).statement
    "{statement}: {note.cards.map(card => "{Int(card)}").join(" ")}, {note.explanation}"
  })
}

test "an old draft, or a copy of one, opens with the same notes and with ids that say nothing" {
  lea = backend.fake_user("lea")
  var db = old_draft(), tx = saved_state.fake_tx("lea", Moment.epoch(), role: 1)
  id: Text = if each(false, true) { cases.duplicate(lea, edit db, edit tx, "1") } else { "1" }
  db.classes.put(id, Class { chosen: Set.of(["ann"]) })
  stages.open(lea, edit db, edit tx, id, none)
  expect read_notes(db, id) == read_notes(old_draft(), "1")

  sent = cases.get(backend.fake_user("ann"), db, id).file.findings
  by_id = sent.sorted_by(it => Int(it.id))
  expect by_id != sent and by_id != sent.reversed()
}
