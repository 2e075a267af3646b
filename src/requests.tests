// Helpers for the calls whose arguments depend on what's saved. They work on any case.
import calls { Edit, ExportCall, SavedText, TextEdit, TextEditId }
import server/scenarios { TestClient }
import ../share/briefing { Briefing }
import ../share/case_file { FindingId }
import ../share/report { Report }
import ./authoring
import ./cases
import ./reports
import ./stages

// The call that closes a case on everyone who is in its class now.
pub fn closing(lead: TestClient, id: Str) -> ExportCall<()> {
  Server.stages.close(id, lead.send(Server.reports.roster(id)).map(it => copy it.id))
}

pub fn set_scoring(lead: TestClient, id: Str, scores_judgment: Bool) {
  was = lead.send(Server.cases.get(id)).briefing
  change = Edit.of(was, Briefing { ..was, scores_judgment })
  _ = lead.send(Server.authoring.edit_briefing(id, change))
}

// The call that writes a next step, as a tab which is up to date would make it.
pub fn writing(
  trainee: TestClient,
  id: Str,
  finding: FindingId,
  text: Str,
) -> ExportCall<SavedText> {
  report = trainee.send(Server.reports.mine(id))?.report else Report {}
  saved = report.next_step_for(finding)
  Server.reports.write_next_step(id, finding, TextEdit {
    text,
    id: TextEditId { run_id: "run {saved.revision}", number: 1 },
    revision: saved.revision,
    typed_over: if saved.last_edit is some(last) { [last] } else { [] },
  })
}
