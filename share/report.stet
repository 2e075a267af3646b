// A trainee's report, and the marks that it gets when the case closes.
import json { Json }
import ./case_file { CardId, CaseFile, FindingId }

// A card paired with a finding. In a report it's a citation, and in the lead's notes it says that
// the card supports the finding.
pub data Link { card: CardId, finding: FindingId }

pub data Report { findings: Set<FindingId> = Set(), citations: Set<Link> = Set() }

pub Report is Json

pub fn Report.cards_for(self, finding: FindingId) -> List<CardId> {
  @citations.filter_map(link => if link.finding == finding { link.card } else { none })
}

pub fn Report.count_for(self, finding: FindingId) -> Int {
  @citations.count(link => link.finding == finding)
}

// Whether it cites only the file's cards, for findings that it has chosen, and no more than `limit`
// for each.
pub fn Report.fits(self, file: CaseFile, limit: Int) -> Bool {
  claim result == @keeps_to(file, limit)

  @findings.all(id => file.finding(id) is not none and @count_for(id) <= limit)
    and @citations.all(link => @findings.has(link.finding) and file.card(link.card) is not none)
}

// The same rule, for claims.
pub spec fn Report.keeps_to(self, file: CaseFile, limit: Int) -> Bool {
  opaque

  (every id in @findings {
    file.finding(id) is not none and @citations.count(link => link.finding == id) <= limit
  })
    and every link in @citations {
      @findings.has(link.finding) and file.card(link.card) is not none
    }
}

pub table Verdict | label: Str {
  corroborated    | "Corroborated"
  one_source      | "Rests on one source"
  unsupported     | "Unsupported"
}

// How one chosen finding stood up. `held` are the cited cards that support it, and `stray` are the
// cited cards that don't.
pub data Mark { key finding: FindingId, verdict: Verdict, held: List<CardId>, stray: List<CardId> }

// `possible` is how many credits a perfect report would earn.
pub data Marks { chosen: List<Mark>, overlooked: List<FindingId>, possible: Int }

pub fn Marks.count(self, verdict: Verdict) -> Int { @chosen.count(mark => mark.verdict == verdict) }

pub fn Marks.credits(self) -> Int {
  claim result == @chosen.count(mark => mark.verdict is :corroborated)

  @count(:corroborated)
}
