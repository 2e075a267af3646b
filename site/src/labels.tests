import ../../share/case_file { CardDetails, Source, SourceDetails }

// The cards were written in the order B1, A1, B2.
fn mixed_file() -> CaseFile {
  sources: List<Int> = [1, 2]
  cards: List<(Int, Int)> = [(3, 2), (4, 1), (5, 2)]
  CaseFile {
    sources: sources.map(n => Source {
      id: SourceId(n),
      details: SourceDetails { name: "Source" },
    }),
    cards: cards.map(((id, source)) => Card {
      id: CardId(id),
      details: CardDetails { source: SourceId(source), title: "Card", evidence: "Seen" },
    }),
  }
}

test "a card is labeled by its source and its place there" {
  file = mixed_file()
  expect file.cards.map(card => card_label(file, card)) == ["B1", "A1", "B2"]
  ordered = cards_in_order(file, [CardId(5), CardId(3), CardId(4)])
  expect ordered.map(card => card_label(file, card)) == ["A1", "B1", "B2"]
}

test "cards from one source count as one" {
  expect spread(mixed_file(), []) == "No cards"
  expect spread(mixed_file(), [CardId(3), CardId(5)]) == "2 cards from 1 source"
  expect spread(mixed_file(), [CardId(3), CardId(4), CardId(5)]) == "3 cards from 2 sources"
}
