// Finding the parts of a case file, and changing them. Each refuses in a user's words.
import calls
import unicode
import server/backend { Tx }
import ../share/case_file {
  Card, CardDetails, CardId, CaseFile, Finding, FindingId, Source, SourceDetails, SourceId,
  Statement, Topic, max_cards, max_findings, max_sources,
}
import ../share/report { Link }

fn new_id(edit file: CaseFile) -> Int {
  file.last_id += 1
  file.last_id
}

// No two saved names share this. A server won't start on rows that break that rule, so making this
// any coarser needs a migration.
fn name_key(text: Str) -> Text { unicode.name_key(text).words().list().join(" ") }

// What a reader sees of a name, whatever spaces and invisible characters were pasted with it. An
// edit has to keep these apart, and so keeps the keys apart too.
fn looks(text: Str) -> Text {
  var visible = ""
  for char in name_key(text).chars {
    if not unicode.is_default_ignorable(char) { visible.push_char(char) }
  }

  unicode.words(unicode.name_key(visible)).join(" ")
}

// Whether no two sources have the same name, and no two findings the same words.
pub fn has_no_repeats(file: CaseFile) -> Bool {
  claim if result { names_differ(file) }

  are_distinct(file.sources.map(it => name_key(it.details.name)))
    and are_distinct(file.findings.map(it => name_key(it.statement)))
}

fn are_distinct(texts: [Text]) -> Bool { Set.of(texts).size == texts.size }

// A proof can't assume that `name_key` returns, since it takes memory.
spec fn keys_differ(a: Str, b: Str) -> Bool {
  if name_key(a) returns a_key {
    if name_key(b) returns b_key { a_key != b_key }
  }
}

spec fn names_differ(file: CaseFile) -> Bool {
  sources_differ = every a in file.sources {
    every b in file.sources { a.id == b.id or keys_differ(a.details.name, b.details.name) }
  }

  findings_differ = every a in file.findings {
    every b in file.findings { a.id == b.id or keys_differ(a.statement, b.statement) }
  }

  sources_differ and findings_differ
}

// Every edit below keeps this true. Each also claims which cards and findings are left, which is
// what shows that the notes still fit.
pub spec fn is_well_formed(file: CaseFile) -> Bool {
  opaque

  file.has_sound_parts() and names_differ(file)
}

pub fn check_link(file: CaseFile, link: Link) {
  _ = card(file, link.card)
  _ = finding(file, link.finding)
}

// ## Sources

pub fn source(file: CaseFile, id: SourceId) -> Source {
  file.source(id) else fail calls.not_found("That source has been deleted.")
}

pub fn add_source(edit file: CaseFile, details: SourceDetails) -> SourceId {
  claim if succeeds and is_well_formed(old file) { is_well_formed(file) }
  claim identical(file.cards, old file.cards) and identical(file.findings, old file.findings)

  if file.sources.size >= max_sources { fail calls.invalid("A case holds up to 20 sources.") }
  id = SourceId(new_id(edit file))
  put_source(edit file, Source { id, details })
  id
}

// A source that was entered twice would count as two, and so corroborate itself.
pub fn put_source(edit file: CaseFile, new: Source) {
  claim if succeeds and is_well_formed(old file) and (old file).source(new.id) is not none {
    is_well_formed(file)
  }

  claim identical(file.cards, old file.cards) and identical(file.findings, old file.findings)

  if file.sources.any(it => it.id != new.id and looks(it.details.name) == looks(new.details.name)) {
    fail calls.invalid("This case already has a source with that name.", field: "name")
  }

  match file.sources.find_where(it => it.id == new.id) {
    some(at) => file.sources[at] = new
    none => file.sources.push(new)
  }
}

pub fn remove_source(edit file: CaseFile, id: SourceId) {
  claim if succeeds and is_well_formed(old file) { is_well_formed(file) }
  claim identical(file.cards, old file.cards) and identical(file.findings, old file.findings)

  if not file.cards_from(id).is_empty() {
    fail calls.invalid("That source still has cards. Move or delete them first.")
  }

  file.sources.retain(it => it.id != id)
}

// ## Cards

pub fn card(file: CaseFile, id: CardId) -> Card {
  file.card(id) else fail calls.not_found("That card isn't in this case.")
}

pub fn add_card(edit file: CaseFile, details: CardDetails) -> CardId {
  claim if succeeds and is_well_formed(old file) { is_well_formed(file) }
  claim identical(file.findings, old file.findings)
  claim if succeeds {
    every id: CardId {
      (file.card(id) is not none) == (id == result or (old file).card(id) is not none)
    }
  }

  if file.cards.size >= max_cards { fail calls.invalid("A case holds up to 100 cards.") }
  id = CardId(new_id(edit file))
  put_card(edit file, Card { id, details })
  id
}

pub fn put_card(edit file: CaseFile, new: Card) {
  claim if succeeds and is_well_formed(old file) and (old file).card(new.id) is not none {
    is_well_formed(file)
  }

  claim identical(file.findings, old file.findings)
  claim if succeeds {
    every id: CardId {
      (file.card(id) is not none) == (id == new.id or (old file).card(id) is not none)
    }
  }

  _ = source(file, new.details.source)
  match file.cards.find_where(it => it.id == new.id) {
    some(at) => file.cards[at] = new
    none => file.cards.push(new)
  }
}

pub fn remove_card(edit file: CaseFile, id: CardId) {
  claim if is_well_formed(old file) { is_well_formed(file) }
  claim identical(file.findings, old file.findings)
  claim every other: CardId {
    (file.card(other) is not none) == (other != id and (old file).card(other) is not none)
  }

  file.cards.retain(it => it.id != id)
}

// ## Findings

pub fn finding(file: CaseFile, id: FindingId) -> Finding {
  file.finding(id) else fail calls.not_found("That finding isn't in this case.")
}

// Trainees are sent the ids, so a counter would show them which findings were written first, and
// beside which cards. It's negative, so that it can't meet an id that does come from the counter.
fn random_finding_id(file: CaseFile, edit tx: Tx) -> FindingId {
  claim Int(result) < 0

  loop {
    // The start of a new id is its time, and the rest is random. The page can hold 12 digits
    // exactly.
    random = tx.new_id()[20..].parse_digits(16) else panic("an id has 32 hex digits")
    id = FindingId(-1 - random)
    if file.finding(id) is none { return id }
  }
}

pub fn add_finding(
  edit file: CaseFile,
  edit tx: Tx,
  topic: Topic,
  statement: Statement,
) -> FindingId {
  claim if succeeds and is_well_formed(old file) { is_well_formed(file) }
  claim identical(file.cards, old file.cards)
  claim if succeeds {
    every id: FindingId {
      (file.finding(id) is not none) == (id == result or (old file).finding(id) is not none)
    }
  }

  if file.findings.size >= max_findings { fail calls.invalid("A case holds up to 30 findings.") }
  id = random_finding_id(file, edit tx)
  put_finding(edit file, Finding { id, topic, statement })
  id
}

// Leads tend to write the true findings first, so the list is kept in an order that says nothing.
pub fn put_finding(edit file: CaseFile, new: Finding) {
  claim if succeeds
      and is_well_formed(old file)
      and (Int(new.id) < 0 or (old file).finding(new.id) is not none) {
    is_well_formed(file)
  }

  claim identical(file.cards, old file.cards)
  claim if succeeds {
    every id: FindingId {
      (file.finding(id) is not none) == (id == new.id or (old file).finding(id) is not none)
    }
  }

  if file.findings.any(it => it.id != new.id and looks(it.statement) == looks(new.statement)) {
    fail calls.invalid("This case already has that finding.", field: "statement")
  }

  remove_finding(edit file, new.id)
  file.findings.push(new)
  file.findings.sort_by(it => (Int(it.topic), unicode.name_key(it.statement)))
}

pub fn renumber_finding(edit file: CaseFile, edit tx: Tx, at: Size) -> FindingId {
  require at < file.findings.size
  claim if is_well_formed(old file) { is_well_formed(file) }
  claim identical(file.cards, old file.cards)
  claim file.finding(result) is not none
  claim every id: FindingId {
    if id != (old file).findings[at].id and (old file).finding(id) is not none {
      file.finding(id) is not none
    }
  }

  id = random_finding_id(file, edit tx)
  file.findings[at].id = id
  id
}

pub fn remove_finding(edit file: CaseFile, id: FindingId) {
  claim if is_well_formed(old file) { is_well_formed(file) }
  claim identical(file.cards, old file.cards)
  claim every other: FindingId {
    (file.finding(other) is not none) == (other != id and (old file).finding(other) is not none)
  }

  file.findings.retain(it => it.id != id)
}
