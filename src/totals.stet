// Each person's marks, added up for the People screen. Like the marks, they aren't saved.
import server/backend { Staff, User }
import ../share/report { Score }
import ./access
import ./marking { Figures }
import ./state { State }

// There's only a score if one of the cases scores judgment.
pub data Totals { cases: Int = 0, credits: Int = 0, possible: Int = 0, score: Score? = none }

fn Totals.add(edit self, marks: Figures) {
  @cases += 1
  @credits += marks.credits
  @possible += marks.possible
  if marks.score is some(score) {
    so_far = @score else Score { earned: 0, best: 0 }
    @score = Score { earned: so_far.earned + score.earned, best: so_far.best + score.best }
  }
}

// By person, for those who have any. A total would give away the marks that are in it, so this
// counts only the cases whose marks the caller may see.
export query list(staff: Staff, db: State) -> Map<Text, Totals> {
  user = User.of_staff(staff)
  var totals = Map<Text, Totals>()
  for case_id in access.debriefed_cases(db, user) { add_case(edit totals, db, user, case_id) }
  totals
}

// An open People screen runs this after every save, so it reads the file and the notes just once.
fn add_case(edit totals: Map<Text, Totals>, db: State, user: User, case_id: Str) {
  is_scored = access.case(db, user, case_id).briefing.scores_judgment
  file = access.file(db, user, case_id)
  notes = access.notes(db, user, case_id) else panic("those who get marks get the notes")
  for author_id in access.debriefed_authors(db, user, case_id) {
    written = access.report_by(db, user, case_id, author_id) else panic("starting saves a report")
    figures = marking.figures_for(file, notes.supports, written, is_scored)
    totals.get_or_insert(author_id, Totals {}).add(figures)
  }
}
