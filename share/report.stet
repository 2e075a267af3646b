// A trainee's report, and the marks that it gets when the case closes.
import calls { SavedText }
import json { Json }
import ./case_file { CardId, CaseFile, FindingId }

// A card paired with a finding. In a report it's a citation, and in the lead's notes it says that
// the card supports the finding.
pub data Link { card: CardId, finding: FindingId }

// What a trainee does with a finding that they've chosen.
pub table Stance | label: Str {
  report         | "Report"
  follow_up      | "Follow up"
}

pub const max_next_step = 300  // characters

pub data Report {
  findings: Set<FindingId> = Set(),
  citations: Set<Link> = Set(),
  follow_ups: Set<FindingId> = Set(),  // The other chosen findings are reported.

  // One stays here when its finding is switched to Report, in case it's switched back.
  next_steps: Map<FindingId, SavedText> = Map(),
}

pub Report is Json

pub fn Report.stance_on(self, finding: FindingId) -> Stance {
  if @follow_ups.has(finding) { :follow_up } else { :report }
}

pub fn Report.next_step_for(self, finding: FindingId) -> SavedText {
  @next_steps.get(finding) else SavedText {}
}

pub fn Report.cards_for(self, finding: FindingId) -> List<CardId> {
  @citations.filter_map(link => if link.finding == finding { link.card } else { none })
}

pub fn Report.count_for(self, finding: FindingId) -> Int {
  @citations.count(link => link.finding == finding)
}

// All that goes when a finding is dropped, for an Undo.
pub data Dropped { cards: List<CardId> = [], stance: Stance = :report, next_step: Text = "" }

// Whether it cites only the file's cards, for findings that it has chosen, and no more than `limit`
// for each.
pub fn Report.fits(self, file: CaseFile, limit: Int) -> Bool {
  claim result == @keeps_to(file, limit)

  @findings.all(id => file.finding(id) is not none and @count_for(id) <= limit)
    and @citations.all(link => @findings.has(link.finding) and file.card(link.card) is not none)
}

// The same rule, for claims.
pub spec fn Report.keeps_to(self, file: CaseFile, limit: Int) -> Bool {
  opaque

  (every id in @findings {
    file.finding(id) is not none and @citations.count(link => link.finding == id) <= limit
  })
    and every link in @citations {
      @findings.has(link.finding) and file.card(link.card) is not none
    }
}

// Whether only findings that it has chosen are followed up or have a next step, and none is unless
// the case scores judgment.
pub fn Report.follow_ups_fit(self, scores_judgment: Bool) -> Bool {
  claim result == @has_sound_follow_ups(scores_judgment)

  @follow_ups.all(id => scores_judgment and @findings.has(id)) and @next_steps.all((id, step) => {
    scores_judgment and @findings.has(id) and step.text.char_count() <= max_next_step
  })
}

// The same rule, for claims.
pub spec fn Report.has_sound_follow_ups(self, scores_judgment: Bool) -> Bool {
  opaque

  (every id in @follow_ups { scores_judgment and @findings.has(id) })
    and every id, step in @next_steps {
      scores_judgment and @findings.has(id) and step.text.char_count() <= 300
    }
}

pub table Verdict | label: Str {
  corroborated    | "Corroborated"
  one_source      | "Rests on one source"
  unsupported     | "Unsupported"
}

pub table points(verdict: Verdict, stance: Stance) -> Int {
  :corroborated | :report    => 2
  :corroborated | :follow_up => 1
  :one_source   | :report    => -1
  :one_source   | :follow_up => 1
  :unsupported  | :report    => -2
  :unsupported  | :follow_up => -1
}

// How one chosen finding stood up. `held` are the cited cards that support it, and `stray` are the
// cited cards that don't.
pub data Mark {
  key finding: FindingId,
  verdict: Verdict,
  held: List<CardId>,
  stray: List<CardId>,
  stance: Stance = :report,
  next_step: Text = "",  // Only a follow-up's is here.
}

pub data Score { earned: Int, best: Int }

// `possible` is how many credits a perfect report would earn. There's only a score, and there are
// only `missed` follow-ups, if the case scores judgment.
pub data Marks {
  chosen: List<Mark>,
  overlooked: List<FindingId>,
  possible: Int,
  score: Score? = none,
  missed: List<FindingId> = [],
}

// This counts the findings that were reported, and not the follow-ups.
pub fn Marks.count(self, verdict: Verdict) -> Int {
  @chosen.count(mark => mark.stance is :report and mark.verdict == verdict)
}

pub fn Marks.credits(self) -> Int {
  claim result == @chosen.count(mark => mark.stance is :report and mark.verdict is :corroborated)

  @count(:corroborated)
}
