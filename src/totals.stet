// Each person's marks, added up for the People screen. Like the marks, they aren't saved.
import server/backend { Staff, User }
import ../share/report { Marks, Score }
import ./access
import ./debrief
import ./state { State }

// There's only a score if one of the cases scores judgment.
pub data Totals { cases: Int = 0, credits: Int = 0, possible: Int = 0, score: Score? = none }

fn Totals.add(edit self, marks: Marks) {
  @cases += 1
  @credits += marks.credits()
  @possible += marks.possible
  if marks.score is some(score) {
    so_far = @score else Score { earned: 0, best: 0 }
    @score = Score { earned: so_far.earned + score.earned, best: so_far.best + score.best }
  }
}

// By person, for those who have any. A total would give away the marks that are in it, so this
// counts only the cases whose marks the caller may see.
export query list(staff: Staff, db: State) -> Map<Text, Totals> {
  user = User.of_staff(staff)
  var totals = Map<Text, Totals>()
  for case_id in access.debriefed_cases(db, user) {
    for sent in debrief.reports(user, db, case_id) {
      totals.get_or_insert(sent.author_id, Totals {}).add(sent.marks)
    }
  }

  totals
}
