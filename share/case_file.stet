// The part of a case that trainees are given: its sources, its evidence cards and the findings that
// they may choose from. Nothing secret belongs here, since the whole file is sent to them.
import json { Json }

pub type SourceId = distinct Int
pub type CardId = distinct Int
pub type FindingId = distinct Int

pub const max_sources = 20
pub const max_cards = 100
pub const max_findings = 30

pub type Heading = Text
  where not it.is_blank() and it.char_count() <= 80, "Enter up to 80 characters."

pub type Evidence = Text
  where not it.is_blank() and it.char_count() <= 1_000,
    "Give the evidence in up to 1,000 characters."

pub type Statement = Text
  where not it.is_blank() and it.char_count() <= 200, "State the finding in up to 200 characters."

pub table SourceKind | label: Str {
  document           | "Document"
  interview          | "Interview"
  observation        | "Observation"
}

pub table Topic | label: Str {
  hours         | "Working hours"
  pay           | "Pay"
  safety        | "Health and safety"
  young_workers | "Young workers"
  forced_labor  | "Forced labor"
  treatment     | "Fair treatment"
  voice         | "Worker voice"
  management    | "Management"
}

pub data SourceDetails { name: Heading, kind: SourceKind = :document }
pub data Source { key id: SourceId, details: SourceDetails }

pub data CardDetails { source: SourceId, title: Heading, evidence: Evidence }
pub data Card { key id: CardId, details: CardDetails }

pub data Finding { key id: FindingId, topic: Topic, statement: Statement }

pub data CaseFile {
  sources: List<Source> = [],
  cards: List<Card> = [],
  findings: List<Finding> = [],

  // An id is never used again, so a screen that's out of date can't hit the wrong thing. Sources
  // and cards take theirs from this counter, and a finding's is random.
  last_id: Int = 0,
}

pub CaseFile is Json

pub fn CaseFile.source(self, id: SourceId) -> read Source? {
  claim (result is not none) == any source in @sources { source.id == id }

  @sources.first_where(source => source.id == id)
}

pub fn CaseFile.card(self, id: CardId) -> read Card? {
  claim (result is not none) == any card in @cards { card.id == id }

  @cards.first_where(card => card.id == id)
}

pub fn CaseFile.finding(self, id: FindingId) -> read Finding? {
  claim (result is not none) == any finding in @findings { finding.id == id }

  @findings.first_where(finding => finding.id == id)
}

pub fn CaseFile.cards_from(self, source: SourceId) -> List<Card> {
  @cards.filter(card => card.details.source == source)
}

// Whether every card has a source, and no two things share an id, now or once the counter goes on.
pub fn CaseFile.is_sound(self) -> Bool {
  claim result == @has_sound_parts()

  ids = @sources.map(it => Int(it.id))
    + @cards.map(it => Int(it.id))
    + @findings.map(it => Int(it.id))
  Set.of(ids).size == ids.size
    and @sources.all(it => Int(it.id) > 0)
    and @cards.all(it => Int(it.id) > 0)
    and ids.all(id => id <= @last_id)
    and @last_id >= 0
    and @cards.all(card => @source(card.details.source) is not none)
}

// The same rule, for claims.
pub spec fn CaseFile.has_sound_parts(self) -> Bool {
  @sources.all_distinct(it => it.id)
    and @cards.all_distinct(it => it.id)
    and @findings.all_distinct(it => it.id)
    and @last_id >= 0
    and (every source in @sources { 0 < Int(source.id) <= @last_id })
    and (every card in @cards {
      0 < Int(card.id) <= @last_id and @source(card.details.source) is not none
    })
    and (every finding in @findings { Int(finding.id) <= @last_id })
    and (every card in @cards {
      every source in @sources { Int(card.id) != Int(source.id) }
    })
    and (every finding in @findings {
      (every source in @sources { Int(finding.id) != Int(source.id) })
        and every card in @cards { Int(finding.id) != Int(card.id) }
    })
}
