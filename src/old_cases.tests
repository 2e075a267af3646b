// Cases that an earlier version saved. They have no chosen class, and their findings' ids count up
// in the order they were written.
import calls { Edit }
import server/backend
import server/private_rows { Private }
import server/saved_state
import ../share/briefing { Briefing }
import ../share/case_file {
  Card, CardDetails, CardId, CaseFile, Finding, FindingId, Source, SourceDetails, SourceId,
}
import ../share/report { Link, Report }
import ../share/stage { Stage }
import ./authoring
import ./cases
import ./classes
import ./debrief
import ./notes
import ./reports
import ./stages
import ./state { Attempt, Case, Class, Notes, State }
import ./file_edits

// Lea's draft "1". She wrote her true findings first: 10 to 17 have both cards, and 18 to 25 one.
fn old_draft() -> State {
  var file = CaseFile { last_id: 25 }, written = Notes {}
  for n in 1..=2 {
    file.sources.push(Source { id: SourceId(n), details: SourceDetails { name: "Source {n}" } })
    details = CardDetails { source: SourceId(n), title: "Card {n}", evidence: "Unpaid" }
    file.cards.push(Card { id: CardId(n + 2), details })
  }

  for n in 10..=25 {
    finding = FindingId(n)
    file.findings.push(Finding { id: finding, topic: :pay, statement: "Finding {n}" })
    written.explanations[finding] = "Why {n}"
    written.supports.add(Link { card: CardId(3), finding })
    if n <= 17 { written.supports.add(Link { card: CardId(4), finding }) }
  }

  var db = State {}
  briefing = Briefing { factory: "Heron" }
  db.cases.put("1", Case { lead_id: "lea", briefing, since: Moment.epoch() })
  db.files.put("1", file)
  db.notes.put("1", Private("lea", written))
  db
}

// Each finding's words with its note, as Lea reads them.
fn read_notes(db: State, id: Str) -> List<Text> {
  lea = backend.fake_user("lea")
  file = cases.get(lea, db, id).file
  notes.list(lea, db, id).map(note => {
    statement = file_edits.finding(file, note.finding).statement
    "{statement}: {note.cards.map(card => "{Int(card)}").join(" ")}, {note.explanation}"
  })
}

test "an old draft, or a copy of one, opens with the same notes and with ids that say nothing" {
  lea = backend.fake_user("lea")
  var db = old_draft(), tx = saved_state.fake_tx("lea", Moment.epoch(), role: 1)
  id: Text = if each(false, true) { cases.duplicate(lea, edit db, edit tx, "1") } else { "1" }
  db.classes.put(id, Class { chosen: Set.of(["ann"]) })
  stages.open(lea, edit db, edit tx, id, none)
  expect read_notes(db, id) == read_notes(old_draft(), "1")

  sent = cases.get(backend.fake_user("ann"), db, id).file.findings
  by_id = sent.sorted_by(it => Int(it.id))
  expect by_id != sent and by_id != sent.reversed()
}

// Beside that draft, Ann has started the case "open", and Bo took part in the case "closed".
fn old_cases() -> State {
  var db = old_draft()
  for name in ["ann", "bo", "cy"] { db.names.put(name, name) }
  for (id, stage, author) in [("open", Stage.open, "ann"), ("closed", :closed, "bo")] {
    db.cases.put(id, Case { ..db.cases.get("1") else never, stage })
    db.files.put(id, db.files.get("1") else never)
    db.notes.put(id, db.notes.get("1") else never)
    db.attempts.put((id, author), Attempt {})
    db.reports.put((id, author), Private(author, old_report()))
  }

  db
}

fn old_report() -> Report {
  citations = Set.of([3, 4].map(n => Link { card: CardId(n), finding: FindingId(10) }))
  Report { findings: Set.of([FindingId(10)]), citations }
}

test "an old case's class is those who have started, and its lead can add to it" {
  (lea, ann) = (backend.fake_user("lea"), backend.fake_user("ann"))
  (bo, cy) = (backend.fake_user("bo"), backend.fake_user("cy"))
  var db = old_cases(), tx = saved_state.fake_tx("lea", Moment.epoch(), role: 1)
  expect ["open", "closed", "1"].map(id => reports.roster(lea, db, id).map(it => it.name).join(" "))
    == ["ann", "bo", ""]
  expect reports.mine(ann, db, "open")?.report == old_report()
  expect debrief.reports(bo, db, "closed").map(it => it.marks.credits()) == [1]
  expect cases.get(cy, db, "open") fails _ and cases.list(cy, db).is_empty()

  expect classes.set_members(lea, edit db, edit tx, "open", ["ann"], false) fails _
  classes.set_members(lea, edit db, edit tx, "open", ["cy"], true)
  expect cases.list(cy, db).map(it => copy it.id) == ["open"]
  expect reports.roster(lea, db, "open").map(it => copy it.name).sorted() == ["ann", "cy"]
}

test "an old case doesn't score judgment, until its lead turns that on in a draft" {
  (lea, ann, bo) = (backend.fake_user("lea"), backend.fake_user("ann"), backend.fake_user("bo"))
  var db = old_cases(), tx = saved_state.fake_tx("ann", Moment.epoch())
  expect ["1", "open", "closed"].all(id => not cases.get(lea, db, id).briefing.scores_judgment)
  expect reports.set_stance(ann, edit db, edit tx, "open", FindingId(10), :follow_up) fails _
  expect reports.mine(ann, db, "open")?.report == old_report()

  marks = debrief.one_report(bo, db, "closed", "bo").marks
  expect marks.credits() == 1 and marks.overlooked.size == 7
  expect marks.score is none and marks.missed.is_empty()

  was = cases.get(lea, db, "1").briefing
  _ = authoring.edit_briefing(lea, edit db, "1", Edit.of(was, Briefing {
    ..was,
    scores_judgment: true,
  }))

  expect cases.get(lea, db, "1").briefing.scores_judgment
}
