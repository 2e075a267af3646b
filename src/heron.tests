// The small case that most scenes use. Its labels and notes are:
//
//     A Payroll      A1 March payroll, A2 April payroll
//     B Amina        B1 Long days, B2 The back door
//     C Floor walk   C1 Chained exit, C2 First aid
//
//     1 Hours are too long     A1 A2 B1   well supported
//     2 Wages are too low      A1 A2      one source
//     3 An exit is locked      B2 C1      well supported
//     4 Children are employed             nothing
import calls { Edit, Seen }
import server/scenarios { Reply, TestClient }
import ../share/briefing { Briefing }
import ../share/case_file {
  CardDetails, CardId, FindingId, SourceDetails, SourceId, SourceKind, Topic,
}
import ../share/report { Link, Report, Stance, Verdict }
import ./account { joined, signed_in }
import ./authoring { FindingDetails, WholeCard, WholeDraft, WholeFinding }
import ./file_edits
import ./notes { Note }
import ./people { id_of, invited }
import ./reports
import ./requests
import ./stages
import ./cases
import ./classes

pub data Heron {
  lead: TestClient,
  id: Text,
  march: CardId,
  april: CardId,
  long_days: CardId,
  back_door: CardId,
  chained_exit: CardId,
  first_aid: CardId,
  hours: FindingId,
  wages: FindingId,
  exit: FindingId,
  children: FindingId,
}

// Has a new lead, Lea, write the case. It's left as a draft.
pub fn drafted() -> Heron { drafted_by(invited("lea", :lead).0, "Heron Knitwear") }

pub fn opened() -> Heron {
  case = drafted()
  case.open()
  case
}

// An open case, in which Ann follows up finding 2 with A1. The client that's returned is hers.
pub fn following_up() -> (Heron, TestClient) {
  case = opened()
  ann = case.joined_and_started("ann")
  case.follow_up(ann, case.wages, [case.march])
  (case, ann)
}

// An open case with three reports, which doesn't score judgment. The client that's returned is
// Ann's.
//
//          1 Hours     2 Wages     3 Exit      4 Children
//     Ann  A1 B1 C2    A1 A2 B1                C2
//     Bo   A2 B1                   B2 C1
//     Cy   A1 A2
pub fn reported_on() -> (Heron, TestClient) {
  case = drafted()
  requests.set_scoring(case.lead, case.id, false)
  case.open()
  (ann, bo, cy) =
    (case.joined_and_started("ann"), case.joined_and_started("bo"), case.joined_and_started("cy"))
  case.cite(ann, case.hours, [case.march, case.long_days, case.first_aid])
  case.cite(ann, case.wages, [case.march, case.april, case.long_days])
  case.cite(ann, case.children, [case.first_aid])
  case.cite(bo, case.hours, [case.april, case.long_days])
  case.cite(bo, case.exit, [case.back_door, case.chained_exit])
  case.cite(cy, case.hours, [case.march, case.april])
  bo.send(Server.reports.set_handed_in(case.id, true))
  (case, ann)
}

pub fn drafted_by(lead: TestClient, factory: Str) -> Heron {
  id = lead.send(Server.cases.create(Briefing { factory, story: "Sweaters.", citation_limit: 3 }))
  payroll = add_source(lead, id, "Payroll", :document)
  amina = add_source(lead, id, "Amina", :interview)
  walk = add_source(lead, id, "Floor walk", :observation)
  heron = Heron {
    lead,
    id,
    march: add_card(lead, id, payroll, "March payroll"),
    long_days: add_card(lead, id, amina, "Long days"),
    april: add_card(lead, id, payroll, "April payroll"),
    back_door: add_card(lead, id, amina, "The back door"),
    chained_exit: add_card(lead, id, walk, "Chained exit"),
    first_aid: add_card(lead, id, walk, "First aid"),
    exit: add_finding(lead, id, :safety, "An exit is locked"),
    hours: add_finding(lead, id, :hours, "Hours are too long"),
    wages: add_finding(lead, id, :pay, "Wages are too low"),
    children: add_finding(lead, id, :young_workers, "Children are employed"),
  }

  heron.note(heron.hours, [heron.march, heron.april, heron.long_days])
  heron.note(heron.wages, [heron.march, heron.april])
  heron.note(heron.exit, [heron.back_door, heron.chained_exit])
  heron
}

fn add_source(lead: TestClient, id: Str, name: Str, kind: SourceKind) -> SourceId {
  lead.send(Server.authoring.add_source(id, SourceDetails { name, kind }))
}

fn add_card(lead: TestClient, id: Str, source: SourceId, title: Str) -> CardId {
  details = CardDetails { source, title, evidence: "What was seen of {title}." }
  lead.send(Server.authoring.add_card(id, details))
}

fn add_finding(lead: TestClient, id: Str, topic: Topic, statement: Str) -> FindingId {
  details = FindingDetails { topic, statement, explanation: "Lea's view on {topic.name}." }
  lead.send(Server.authoring.add_finding(id, details))
}

pub fn Heron.note(self, finding: FindingId, cards: [CardId]) {
  for card in cards {
    @lead.send(Server.notes.set_support(@id, Link { card, finding }, true))
  }
}

pub fn Heron.address(self) -> Text { "/cases/{@id}" }
pub fn Heron.open(self) { @lead.send(Server.stages.open(@id, none)) }

pub fn Heron.close(self) { @lead.send(requests.closing(@lead, @id)) }

pub fn Heron.add_to_class(self, name: Str) {
  @lead.send(Server.classes.set_members(@id, [id_of(signed_in("admin"), name)], true))
}

// Puts a new trainee in the class.
pub fn Heron.classmate(self, name: Str) -> TestClient {
  trainee = joined(name)
  @add_to_class(name)
  trainee
}

// The same, and has them start a report.
pub fn Heron.joined_and_started(self, name: Str) -> TestClient {
  trainee = @classmate(name)
  trainee.send(Server.reports.start(@id))
  trainee
}

pub fn Heron.cite(self, trainee: TestClient, finding: FindingId, cards: [CardId]) {
  for card in cards {
    trainee.send(Server.reports.set_cited(@id, Link { card, finding }, true))
  }
}

pub fn Heron.switch(self, trainee: TestClient, finding: FindingId, stance: Stance) {
  trainee.send(Server.reports.set_stance(@id, finding, stance))
}

pub fn Heron.follow_up(self, trainee: TestClient, finding: FindingId, cards: [CardId]) {
  @cite(trainee, finding, cards)
  @switch(trainee, finding, :follow_up)
}

pub fn Heron.write(self, trainee: TestClient, finding: FindingId, next_step: Str) {
  _ = trainee.send(requests.writing(trainee, @id, finding, next_step))
}

pub fn Heron.report_of(self, trainee: TestClient) -> Report {
  (trainee.send(Server.reports.mine(@id)) else panic("they haven't started")).report
}

pub fn Heron.next_step_of(self, trainee: TestClient, finding: FindingId) -> Text {
  @report_of(trainee).next_step_for(finding).text
}

// What the lead's screen shows now, for deleting each of these.

pub fn Heron.seen_draft(self) -> Seen<WholeDraft> {
  (shown, written) = (@lead.send(Server.cases.get(@id)), @lead.send(Server.notes.list(@id)))
  class = @lead.send(Server.reports.roster(@id)).map(it => copy it.id)
  Seen.of(WholeDraft { briefing: shown.briefing, file: shown.file, notes: written, class })
}

pub fn Heron.seen_card(self, id: CardId) -> Seen<WholeCard> {
  draft = @seen_draft().value
  supports = draft.notes.filter(note => note.cards.has(id)).map(note => note.finding)
  Seen.of(WholeCard { card: file_edits.card(draft.file, id), supports })
}

pub fn Heron.seen_finding(self, id: FindingId) -> Seen<WholeFinding> {
  draft = @seen_draft().value
  note = draft.notes.filter(it => it.finding == id)[0]
  Seen.of(WholeFinding { finding: file_edits.finding(draft.file, id), note })
}

// The notes as they were first written, which is an outsider's best guess at them.
fn Heron.first_notes(self) -> List<Note> {
  [
    first_note(@hours, [@march, @long_days, @april], :corroborated, :hours),
    first_note(@wages, [@march, @april], :one_source, :pay),
    first_note(@exit, [@back_door, @chained_exit], :corroborated, :safety),
    first_note(@children, [], :unsupported, :young_workers),
  ]
}

fn first_note(finding: FindingId, cards: [CardId], verdict: Verdict, topic: Topic) -> Note {
  Note { finding, cards, verdict, explanation: "Lea's view on {topic.name}." }
}

// Has someone who can read the case send each call that edits it, with arguments that would work
// in their own draft.
pub fn Heron.try_every_edit(self, client: TestClient) -> List<Reply> {
  @try_every_edit_of(client.send(Server.cases.get(@id)), client)
}

// The same for someone who can't read it, but has guessed what it says.
pub fn Heron.try_every_edit_of(self, shown: cases.ShownCase, client: TestClient) -> List<Reply> {
  (source, card, finding) = (shown.file.sources[0], shown.file.cards[0], shown.file.findings[0])
  (gate, late) =
    (SourceDetails { name: "Gate log" }, FindingDetails { statement: "Wages are late" })
  renamed = Edit.of(shown.briefing, Briefing { factory: "Egret" })
  retitled = Edit.of(card.details, CardDetails { ..card.details, title: "May payroll" })
  reworded = Edit.of(
    FindingDetails {
      topic: finding.topic,
      statement: finding.statement,
      explanation: "Lea's view on hours.",
    },
    late,
  )
  whole_card = WholeCard { card, supports: [@hours, @wages] }
  whole_finding = WholeFinding { finding, note: @first_notes()[0] }
  whole_draft = WholeDraft {
    briefing: shown.briefing,
    file: shown.file,
    notes: @first_notes(),
    class: [],
  }

  [
    client.post_call(Server.authoring.edit_briefing(@id, renamed)),
    client.post_call(Server.authoring.add_source(@id, gate)),
    client.post_call(Server.authoring.edit_source(@id, source.id, Edit.of(source.details, gate))),
    client.post_call(Server.authoring.delete_source(@id, Seen.of(source))),
    client.post_call(Server.authoring.add_card(@id, card.details)),
    client.post_call(Server.authoring.edit_card(@id, card.id, retitled)),
    client.post_call(Server.authoring.delete_card(@id, Seen.of(whole_card))),
    client.post_call(Server.authoring.add_finding(@id, late)),
    client.post_call(Server.authoring.edit_finding(@id, finding.id, reworded)),
    client.post_call(Server.authoring.delete_finding(@id, Seen.of(whole_finding))),
    client.post_call(
      Server.notes.set_support(@id, Link { card: @first_aid, finding: @exit }, true)
    ),
    client.post_call(Server.authoring.delete_draft(@id, Seen.of(whole_draft))),
  ]
}
