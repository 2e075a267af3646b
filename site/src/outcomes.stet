// What one report made of one finding, and the words for that.
import ../../share/case_file { FindingId }
import ../../share/report { Marks, Stance, Verdict }

// A tally lists them in this order.
pub type Outcome =
  | corroborated
  | followed_up
  | one_source
  | groundless
  | unsupported
  | overlooked
  | missed
  | left_out

pub table when_chosen(verdict: Verdict, stance: Stance) -> Outcome {
  :corroborated | :report    => :corroborated
  :one_source   | :report    => :one_source
  :unsupported  | :report    => :unsupported
  :unsupported  | :follow_up => :groundless
  _             | :follow_up => :followed_up
}

pub fn of_finding(marks: Marks, finding: FindingId) -> Outcome {
  if marks.chosen.first_where(it => it.finding == finding) is some(mark) {
    return when_chosen(mark.verdict, mark.stance)
  }

  if marks.overlooked.has(finding) { return :overlooked }
  if marks.missed.has(finding) { :missed } else { :left_out }
}

// These follow a count. Where a finding could have been followed up, they say that it was reported.
pub table tally_words(outcome: Outcome, scores_judgment: Bool) -> Str {
  :corroborated | true  => "reported it, corroborated"
  :corroborated | false => "corroborated"
  :one_source   | true  => "reported it on one source"
  :one_source   | false => "on one source"
  :unsupported  | true  => "reported it with no support"
  :unsupported  | false => "unsupported"
  :followed_up  | _     => "followed it up"
  :groundless   | _     => "followed it up with no support"
  :overlooked   | _     => "overlooked it"
  :missed       | _     => "missed the follow-up"
  :left_out     | _     => "rightly left it out"
}

// These follow a finding's points.
pub table points_words(outcome: Outcome) -> Str {
  :corroborated                       => "Reported, and corroborated"
  :one_source                         => "Reported on one source"
  :unsupported                        => "Reported with no support"
  :followed_up                        => "Followed up with support"
  :groundless                         => "Followed up with no support"
  :overlooked or :missed or :left_out => "Left out"
}
