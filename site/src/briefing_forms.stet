// The dialogs in which a lead starts a case, or edits its briefing.
import calls { Edit }
import editing { Draft }
import router
import ../../share/briefing { Briefing }
import ../../src/authoring
import ../../src/cases
import ./changes
import ./layout { Field, FormButtons, FormDialog, TextArea }

pub view NewCaseDialog(on.close) {
  var draft = Draft<Briefing>.blank()

  <FormDialog title="Start a case" on.close={on.close()}>
    <form
      edits={edit @draft}
      key={1}
      on.submit={
        id = await Server.cases.create(form)
        router.push("/cases/{id}")
      }
    >
      <BriefingFields briefing={edit @draft}/>
      <FormButtons save="Start the draft" on.cancel={on.close()}/>
    </form>
  </FormDialog>
}

pub view EditBriefingDialog(case_id: Text, briefing: Briefing, on.close) {
  var draft = Draft.of(briefing)

  fn save(change: Edit<Briefing>) {
    await changes.save(case_id, "Editing the briefing", () => {
      await Server.authoring.edit_briefing(case_id, change)
    })

    on.close()
  }

  <FormDialog title="Edit the briefing" on.close={on.close()}>
    <form edits={edit @draft} key={case_id} on.submit={await save(form)}>
      <BriefingFields briefing={edit @draft}/>
      <label>
        <input type="checkbox" checked={edit @draft.scores_judgment}/>
        "Score judgment"
      </label>
      <small class="muted">
        "Trainees can follow a finding up in place of reporting it, and lose points for reporting what they haven't corroborated."
      </small>
      <FormButtons save="Save" on.cancel={on.close()}/>
    </form>
  </FormDialog>
}

view BriefingFields(edit briefing: Draft<Briefing>) {
  <Field
    label="Factory"
    value={edit @briefing.factory}
    placeholder="An invented name"
    required
    autofocus
  />
  <TextArea
    label="Briefing"
    value={edit @briefing.story}
    placeholder="What the factory makes, why it's being audited, and the standard that applies"
  />
  <Field
    label="Most cards that one finding may cite"
    type="number"
    value={edit @briefing.citation_limit}
    required
  />
  <small class="muted">
    "A low limit makes trainees choose, and stops them from citing everything."
  </small>
}
