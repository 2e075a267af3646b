// A trainee's report, and the marks that it gets when the case closes.
import ./case_file { CardId, FindingId }

// A card paired with a finding. In a report it's a citation, and in the lead's notes it says that
// the card supports the finding.
pub data Link { card: CardId, finding: FindingId }

pub data Report { findings: Set<FindingId> = Set(), citations: Set<Link> = Set() }

pub table Verdict | label: Str {
  corroborated    | "Corroborated"
  one_source      | "Rests on one source"
  unsupported     | "Unsupported"
}

// How one chosen finding stood up. `held` are the cited cards that support it, and `stray` are the
// cited cards that don't.
pub data Mark { key finding: FindingId, verdict: Verdict, held: List<CardId>, stray: List<CardId> }

pub data Marks { chosen: List<Mark>, overlooked: List<FindingId> }

pub fn Marks.count(self, verdict: Verdict) -> Int { @chosen.count(mark => mark.verdict == verdict) }

pub fn Marks.credits(self) -> Int {
  claim result == @chosen.count(mark => mark.verdict is :corroborated)

  @count(:corroborated)
}
