import calls { SavedText }
import ../share/case_file { CardDetails, CardId, Finding, SourceId }

// Cards 11, 12 and 13 come from source 1, cards 21 and 22 from source 2, and card 31 from source 3.
// The findings are 1 to 4.
fn small_file() -> CaseFile {
  cards: List<Int> = [11, 12, 13, 21, 22, 31]
  findings: List<Int> = [1, 2, 3, 4]
  CaseFile {
    cards: cards.map(n => Card {
      id: CardId(n),
      details: CardDetails { source: SourceId(n / 10), title: "Card", evidence: "Seen" },
    }),
    findings: findings.map(n => Finding { id: FindingId(n), topic: :pay, statement: "Wrong" }),
  }
}

fn links(finding: Int, cards: [Int]) -> Set<Link> {
  Set.of(cards.map(card => Link { card: CardId(card), finding: FindingId(finding) }))
}

// Findings 1 and 2 are well supported, 3 has one source, and 4 has none.
fn notes() -> Set<Link> {
  links(1, [11, 12, 13, 21]).union(links(2, [22, 31])).union(links(3, [11, 12]))
}

fn verdict_on(finding: Int, cited: [Int]) -> Verdict {
  mark_finding(small_file(), FindingId(finding), notes(), links(finding, cited)).verdict
}

test "supporting cards from two sources corroborate a finding" {
  expect verdict_on(1, [11, 21]) is :corroborated
  expect verdict_on(1, [11, 12, 21, 31]) is :corroborated
}

test "extra cards from one source add nothing" {
  expect verdict_on(1, [11]) is :one_source
  expect verdict_on(1, [11, 12, 13]) is :one_source
}

test "a card that doesn't support the finding isn't a source for it" {
  expect verdict_on(1, [11, 22, 31]) is :one_source
  expect verdict_on(1, [22, 31]) is :unsupported
  expect verdict_on(1, []) is :unsupported
  expect verdict_on(4, [11, 21, 31]) is :unsupported
}

test "a card that's cited for another finding doesn't count" {
  cited = links(1, [11]).union(links(2, [21]))
  expect mark_finding(small_file(), FindingId(1), notes(), cited).verdict is :one_source
}

test "a mark says which cited cards held and which didn't" {
  mark = mark_finding(small_file(), FindingId(1), notes(), links(1, [31, 12, 11]))
  expect mark.held == [CardId(11), CardId(12)] and mark.stray == [CardId(31)]
}

test "only a well-supported finding that wasn't chosen is overlooked" {
  report = Report { findings: Set.of([FindingId(1)]) }
  marks = mark_report(small_file(), notes(), report, false)
  expect marks.overlooked == [FindingId(2)] and marks.credits() == 0
  expect mark_report(small_file(), notes(), Report {}, false).overlooked
    == [FindingId(1), FindingId(2)]
  expect mark_report(CaseFile {}, notes(), report, false)
    == Marks { chosen: [], overlooked: [], possible: 0 }
}

test "a verdict matches a plain count of the sources" (supporting: u8, cited: u8) {
  ids = [11, 12, 13, 21, 22, 31]
  var supports = Set<Link>(), citations = Set<Link>(), sources = Set<Int>()
  for i, id in ids {
    (does_support, is_cited) = ((supporting >> i) & 1 == 1, (cited >> i) & 1 == 1)
    if does_support { supports.add_all(links(1, [id])) }
    if is_cited { citations.add_all(links(1, [id])) }
    if does_support and is_cited { sources.add(id / 10) }
  }

  expected = [Verdict.unsupported, :one_source, :corroborated, :corroborated][sources.size]
  expect mark_finding(small_file(), FindingId(1), supports, citations).verdict == expected
}

// ## Scores

// A report that has chosen just this finding.
fn report_of(finding: Int, cited: [Int], is_followed_up: Bool) -> Report {
  findings = Set.of([FindingId(finding)])
  follow_ups: Set<FindingId> = if is_followed_up { copy findings } else { Set() }
  Report { findings, citations: links(finding, cited), follow_ups }
}

fn scored(report: Report) -> Marks { mark_report(small_file(), notes(), report, true) }

test "a finding's points go by the cards cited for it, and only reporting it earns a credit" {
  citations: List<List<Int>> = [[11, 21], [11, 12], [22]]
  reported = citations.map(cited => scored(report_of(1, cited, false)))
  followed_up = citations.map(cited => scored(report_of(1, cited, true)))
  expect reported.filter_map(it => it.score?.earned) == [2, -1, -2]
  expect followed_up.filter_map(it => it.score?.earned) == [1, 1, -1]
  expect reported.map(it => it.credits()) == [1, 0, 0]
  expect followed_up.all(it => Verdict.all.all(verdict => it.count(verdict) == 0))
}

test "a finding with one source is missed only if it's left out, in a case that scores judgment" {
  expect scored(Report {}).score == Score { earned: 0, best: 5 }
  expect scored(Report {}).missed == [FindingId(3)]
  expect scored(report_of(3, [], each(false, true))).missed.is_empty()
  expect scored(report_of(1, [], true)).overlooked == [FindingId(2)]

  unscored = mark_report(small_file(), notes(), Report {}, false)
  expect unscored.score is none and unscored.missed.is_empty()
}

test "a mark has a next step only if it's on a follow-up" {
  is_followed_up = each(false, true)
  var report = report_of(3, [11], is_followed_up)
  report.next_steps[FindingId(3)] = SavedText { text: "Ask." }
  expect scored(report).chosen[0].next_step == if is_followed_up { "Ask." } else { "" }
}
