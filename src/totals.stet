// Each person's marks, added up for the People screen. Like the marks, they aren't saved.
import server/backend { Staff, User }
import ../share/report { Marks, Score }
import ./access
import ./figures { Figures }
import ./marking
import ./state { State }

// There's only a score if one of the cases scores judgment.
pub data Totals { cases: Int = 0, credits: Int = 0, possible: Int = 0, score: Score? = none }

// ## The rule

spec fn counts_for(db: State, reader_id: Str, case_id: Str) -> Bool {
  db.cases.row(case_id) is some(case)
    and case.stage is :closed
    and (case.lead_id == reader_id or db.attempts.row((case_id, reader_id)) is not none)
}

// The table has each case once, so this does too.
spec fn counted_cases(db: State, reader_id: Str) -> [Text] {
  db.cases.entries().filter(entry => counts_for(db, reader_id, entry.0)).map(entry => entry.0)
}

// It's none if they didn't start.
spec fn marks_on(db: State, case_id: Str, person_id: Str) -> Marks? {
  _ = try db.attempts.row((case_id, person_id))
  (case, file) = (try db.cases.row(case_id), try db.files.row(case_id))
  (notes, written) = (try db.notes_on(case_id), try db.report_at((case_id, person_id)))
  marking.mark_report(file, notes.supports, written, case.briefing.scores_judgment)
}

spec fn are_sums(totals: Totals?, db: State, person_id: Str, case_ids: [Text]) -> Bool {
  sums = totals else Totals {}
  (totals is none) == (sums.cases == 0)
    and sums.cases == case_ids.count(id => marks_on(db, id, person_id) is not none)
    and sums.credits == case_ids.sum(id => marks_on(db, id, person_id)?.credits() else 0)
    and sums.possible == case_ids.sum(id => marks_on(db, id, person_id)?.possible else 0)
    and (sums.score is not none)
      == case_ids.any(id => marks_on(db, id, person_id)?.score is not none)
    and (sums.score?.earned else 0)
      == case_ids.sum(id => marks_on(db, id, person_id)?.score?.earned else 0)
    and (sums.score?.best else 0)
      == case_ids.sum(id => marks_on(db, id, person_id)?.score?.best else 0)
}

// Whether `after` is `before` with just these marks added.
spec fn adds(before: Totals?, marks: Marks?, after: Totals?) -> Bool {
  added = marks else return after == before
  was = before else Totals {}
  after is some(now)
    and now.cases == was.cases + 1
    and now.credits == was.credits + added.credits()
    and now.possible == was.possible + added.possible
    and (now.score is none) == (was.score is none and added.score is none)
    and (now.score?.earned else 0) == (was.score?.earned else 0) + (added.score?.earned else 0)
    and (now.score?.best else 0) == (was.score?.best else 0) + (added.score?.best else 0)
}

spec fn is_within_reach(totals: Totals) -> Bool {
  0 <= totals.credits <= totals.possible
    and if totals.score is some(score) { score.earned <= score.best }
}

// ## Adding up

fn Totals.add(edit self, added: Figures) {
  @cases += 1
  @credits += added.credits
  @possible += added.possible
  if added.score is some(score) {
    so_far = @score else Score { earned: 0, best: 0 }
    @score = Score { earned: so_far.earned + score.earned, best: so_far.best + score.best }
  }
}

// By person, for those who have any. A total would give away the marks that are in it, so this
// counts only the cases whose marks the caller may see.
export query list(staff: Staff, db: State) -> Map<Text, Totals> {
  claim succeeds and every person_id: Text {
    are_sums(result.get(person_id), db, person_id, counted_cases(db, User.of_staff(staff).id))
  }

  // Nobody is shown as having earned more than there was to earn.
  claim succeeds and every _, sums in result { is_within_reach(sums) }

  user = User.of_staff(staff)
  var totals = Map<Text, Totals>()
  case_ids = access.debriefed_cases(db, user)
  prove case_ids == counted_cases(db, user.id)
  for at, case_id in case_ids {
    invariant every person_id: Text {
      are_sums(totals.get(person_id), db, person_id, case_ids[..at])
    }

    add_case(edit totals, db, user, case_id)
  }

  totals
}

// An open People screen runs this after every save, so it reads the file and the notes just once.
fn add_case(edit totals: Map<Text, Totals>, db: State, user: User, case_id: Str) {
  proved require counts_for(db, user.id, case_id)
  proved require every _, sums in totals { is_within_reach(sums) }
  claim succeeds
  claim every _, sums in totals { is_within_reach(sums) }
  claim every person_id: Text {
    adds((old totals).get(person_id), marks_on(db, case_id, person_id), totals.get(person_id))
  }

  scores_judgment = access.case(db, user, case_id).briefing.scores_judgment
  file = access.file(db, user, case_id)
  notes = access.notes(db, user, case_id) else panic("those who get marks get the notes")
  authors = access.debriefed_authors(db, user, case_id)
  for at, author_id in authors {
    invariant every person_id: Text {
      if authors[..at].has(person_id) {
        adds((old totals).get(person_id), marks_on(db, case_id, person_id), totals.get(person_id))
      } else {
        totals.get(person_id) == (old totals).get(person_id)
      }
    }

    invariant every _, sums in totals { is_within_reach(sums) }

    written = access.report_by(db, user, case_id, author_id) else panic("starting saves a report")
    added = figures.for_report(file, notes.supports, written, scores_judgment)
    totals.get_or_insert(author_id, Totals {}).add(added)
  }
}
