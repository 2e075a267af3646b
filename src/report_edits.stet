// Changing a report. Each refuses in a user's words, and changes just what it was asked to.
import calls { SavedText, TextEdit }
import ../share/briefing { Briefing, CitationLimit }
import ../share/case_file { CaseFile, FindingId }
import ../share/report { Dropped, Link, max_next_step, Report, Stance }
import ./file_edits

spec fn keeps_follow_ups_sound(new: Report, was: Report) -> Bool {
  every is_on: Bool {
    if was.has_sound_follow_ups(is_on) { new.has_sound_follow_ups(is_on) }
  }
}

// Dropping a finding drops its citations, its follow-up and its next step too.
pub spec fn is_after_choosing(
  new: Report,
  was: Report,
  finding: FindingId,
  is_chosen: Bool,
) -> Bool {
  findings_agree = every id: FindingId {
    new.findings.has(id) == if id == finding { is_chosen } else { was.findings.has(id) }
  }

  follow_ups_agree = every id: FindingId {
    is_kept = is_chosen or id != finding
    new.follow_ups.has(id) == (is_kept and was.follow_ups.has(id))
      and new.next_steps.get(id) == if is_kept { was.next_steps.get(id) } else { none }
  }

  findings_agree and follow_ups_agree and every link: Link {
    new.citations.has(link) == (was.citations.has(link) and (is_chosen or link.finding != finding))
  }
}

pub fn set_chosen(edit report: Report, file: CaseFile, finding: FindingId, is_chosen: Bool) {
  claim succeeds == (file.finding(finding) is not none)
  claim if succeeds { is_after_choosing(report, old report, finding, is_chosen) }
  claim every limit: CitationLimit {
    if succeeds and (old report).keeps_to(file, limit) { report.keeps_to(file, limit) }
  }

  claim if succeeds { keeps_follow_ups_sound(report, old report) }

  _ = file_edits.finding(file, finding)
  if is_chosen {
    report.findings.add(finding)
  } else {
    report.findings.swap_remove(finding)
    report.citations.retain(link => link.finding != finding)
    report.follow_ups.swap_remove(finding)
    _ = report.next_steps.swap_remove(finding)
  }
}

// Citing a card for a finding chooses that finding, and never switches it.
pub spec fn is_after_citing(new: Report, was: Report, link: Link, is_cited: Bool) -> Bool {
  findings_agree = every id: FindingId {
    new.findings.has(id) == (was.findings.has(id) or (is_cited and id == link.finding))
  }

  findings_agree
    and identical(new.follow_ups, was.follow_ups)
    and identical(new.next_steps, was.next_steps)
    and every other: Link {
      new.citations.has(other) == if other == link { is_cited } else { was.citations.has(other) }
    }
}

// Whether the link is in the file, and doesn't add a card to a finding that's at its limit.
pub spec fn has_room(
  report: Report,
  file: CaseFile,
  limit: Int,
  link: Link,
  is_cited: Bool,
) -> Bool {
  is_added = is_cited and not report.citations.has(link)
  file.card(link.card) is not none
    and file.finding(link.finding) is not none
    and report.citations.count(it => it.finding == link.finding) + Int(is_added) <= limit
}

pub fn set_cited(
  edit report: Report,
  file: CaseFile,
  limit: CitationLimit,
  link: Link,
  is_cited: Bool,
) {
  claim if has_room(old report, file, limit, link, is_cited) { succeeds }
  claim if succeeds { is_after_citing(report, old report, link, is_cited) }
  claim if succeeds and (old report).keeps_to(file, limit) { report.keeps_to(file, limit) }
  claim if succeeds { keeps_follow_ups_sound(report, old report) }

  file_edits.check_link(file, link)
  if is_cited {
    report.findings.add(link.finding)
    report.citations.add(link)
  } else {
    report.citations.swap_remove(link)
  }

  if report.count_for(link.finding) > limit {
    fail calls.invalid("A finding can cite at most {limit} cards in this case. Take one off first.")
  }
}

// ## Following up

fn check_may_follow_up(report: Report, scores_judgment: Bool, finding: FindingId) {
  if not scores_judgment {
    fail calls.invalid("This case doesn't score judgment, so its findings can't be followed up.")
  }

  if not report.findings.has(finding) {
    fail calls.invalid("That finding isn't in your report. It may have been dropped.")
  }
}

fn check_length(next_step: Str) {
  if next_step.char_count() > max_next_step {
    fail calls.invalid("Keep a next step to {max_next_step} characters.")
  }
}

// Switching a finding keeps its cards and its next step.
pub spec fn is_after_switching(
  new: Report,
  was: Report,
  finding: FindingId,
  stance: Stance,
) -> Bool {
  identical(new, Report { ..was, follow_ups: new.follow_ups }) and every id: FindingId {
    new.follow_ups.has(id)
      == if id == finding { stance is :follow_up } else { was.follow_ups.has(id) }
  }
}

pub fn set_stance(edit report: Report, scores_judgment: Bool, finding: FindingId, stance: Stance) {
  claim succeeds == (scores_judgment and (old report).findings.has(finding))
  claim if succeeds { is_after_switching(report, old report, finding, stance) }
  claim if (old report).has_sound_follow_ups(scores_judgment) {
    report.has_sound_follow_ups(scores_judgment)
  }

  check_may_follow_up(report, scores_judgment, finding)
  if stance is :follow_up {
    report.follow_ups.add(finding)
  } else {
    report.follow_ups.swap_remove(finding)
  }
}

// The next step with this typing in it, or none if that would overwrite another screen's.
pub spec fn with_typing(report: Report, finding: FindingId, typed: TextEdit) -> SavedText? {
  var step = report.next_steps.get(finding) else SavedText {}
  step.apply(typed) catch _ { return none }
  step
}

pub spec fn is_after_writing(
  new: Report,
  was: Report,
  finding: FindingId,
  typed: TextEdit,
) -> Bool {
  identical(new, Report { ..was, next_steps: new.next_steps }) and every id: FindingId {
    new.next_steps.get(id)
      == if id == finding { with_typing(was, finding, typed) } else { was.next_steps.get(id) }
  }
}

// The finding needn't be a follow-up, since typing may arrive just after a switch to Report.
pub fn write_next_step(
  edit report: Report,
  scores_judgment: Bool,
  finding: FindingId,
  typed: TextEdit,
) {
  claim succeeds
    == (scores_judgment
      and (old report).findings.has(finding)
      and typed.text.char_count() <= 300
      and with_typing(old report, finding, typed) is not none)
  claim if succeeds { is_after_writing(report, old report, finding, typed) }
  claim if (old report).has_sound_follow_ups(scores_judgment) {
    report.has_sound_follow_ups(scores_judgment)
  }

  check_may_follow_up(report, scores_judgment, finding)
  check_length(typed.text)
  var step = report.next_step_for(finding)
  step.apply(typed)
  report.next_steps[finding] = step
}

// ## Undoing a drop

// The finding may have been added again meanwhile, and then keeps the cards that it has been given.
pub spec fn is_after_restoring(
  new: Report,
  was: Report,
  finding: FindingId,
  dropped: Dropped,
) -> Bool {
  findings_agree = every id: FindingId {
    is_it = id == finding
    new.findings.has(id) == (is_it or was.findings.has(id))
      and new.follow_ups.has(id)
        == ((is_it and dropped.stance is :follow_up) or was.follow_ups.has(id))
      and new.next_step_for(id).text
        == if is_it and dropped.next_step != "" {
          dropped.next_step
        } else {
          was.next_step_for(id).text
        }
  }

  findings_agree and every link: Link {
    new.citations.has(link)
      == (was.citations.has(link) or (link.finding == finding and dropped.cards.has(link.card)))
  }
}

// `change_id` is one that's never used again.
pub fn restore(
  edit report: Report,
  file: CaseFile,
  briefing: Briefing,
  finding: FindingId,
  dropped: Dropped,
  change_id: Str,
) {
  claim if succeeds { is_after_restoring(report, old report, finding, dropped) }
  claim if succeeds and (old report).keeps_to(file, briefing.citation_limit) {
    report.keeps_to(file, briefing.citation_limit)
  }

  claim if succeeds and (old report).has_sound_follow_ups(briefing.scores_judgment) {
    report.has_sound_follow_ups(briefing.scores_judgment)
  }

  set_chosen(edit report, file, finding, true)
  for card in dropped.cards {
    set_cited(edit report, file, briefing.citation_limit, Link { card, finding }, true)
  }

  if dropped.stance is :follow_up {
    set_stance(edit report, briefing.scores_judgment, finding, :follow_up)
  }

  if dropped.next_step.is_empty() { return }
  check_may_follow_up(report, briefing.scores_judgment, finding)
  check_length(dropped.next_step)
  report.next_steps.get_or_insert(finding, SavedText {}).replace(dropped.next_step, change_id)
}
