import server/saved_state
import ../share/report { Verdict }
import ./marking

test "the sample has five well-supported findings, three with one source and two with none" {
  var tx = saved_state.fake_tx("lea", Moment.epoch())
  (file, notes) = file_and_notes(edit tx)
  verdicts = file.findings.map(it => marking.best_mark(file, it.id, notes.supports).verdict)
  expect Verdict.all.map(verdict => verdicts.count(it => it == verdict)) == [5, 3, 2]
  expect file.is_sound() and file.cards.size == 18
}
