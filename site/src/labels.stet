// The short names that people use for a case's parts. A card's begins with its source's letter, so
// that A1 and A2 can be seen at a glance to be one source.
import ../../share/case_file { Card, CardId, CaseFile, FindingId, SourceId }

fn position_of(file: CaseFile, source: SourceId) -> Int {
  file.sources.find_where(it => it.id == source) else panic("a file has its cards' sources")
}

pub fn source_letter(file: CaseFile, source: SourceId) -> Text {
  at = position_of(file, source)
  "ABCDEFGHIJKLMNOPQRSTUVWXYZ"[at..at + 1]
}

// One of the look's six colors.
pub fn source_hue(file: CaseFile, source: SourceId) -> Int { position_of(file, source) % 6 + 1 }

pub fn card_label(file: CaseFile, card: Card) -> Text {
  siblings = file.cards_from(card.details.source)
  at = siblings.find_where(it => it.id == card.id) else panic("the card is from this file")
  "{source_letter(file, card.details.source)}{at + 1}"
}

pub fn finding_number(file: CaseFile, finding: FindingId) -> Int {
  (file.findings.find_where(it => it.id == finding) else panic("the finding is from this file")) + 1
}

// The cards that have these ids, in the order of their labels.
pub fn cards_in_order(file: CaseFile, ids: [CardId]) -> List<Card> {
  file.cards
    .filter(card => ids.has(card.id))
    .sorted_by(card => position_of(file, card.details.source))
}

// The sources that these cards come from, in the order of their letters.
pub fn sources_of(file: CaseFile, ids: [CardId]) -> List<SourceId> {
  Set.of(cards_in_order(file, ids).map(card => card.details.source)).into_list()
}

// As in "3 cards from 1 source".
pub fn spread(file: CaseFile, ids: [CardId]) -> Text {
  if ids.is_empty() { return "No cards" }
  sources = sources_of(file, ids).size
  "{ids.size.with_noun("card", "cards")} from {sources.with_noun("source", "sources")}"
}
