// What a lead can do to her case as a whole.
import calls
import icons { Icon }
import router
import widgets/dialog
import widgets/menus
import widgets/toasts
import ../../src/authoring { WholeDraft }
import ../../src/cases { ShownCase }
import ../../src/classes { Member }
import ../../src/notes { Note }
import ../../src/stages
import ./briefing_forms { EditBriefingDialog }
import ./changes
import ./stage_buttons { DeadlineDialog }

pub view CaseMenu(case: ShownCase, notes: List<Note>, roster: List<Member>) {
  live decision = calls.deciding_on(WholeDraft {
    briefing: case.briefing,
    file: case.file,
    notes,
    class: roster.map(it => copy it.id),
  })

  var is_editing = false
  var is_moving_deadline = false

  fn make_copy() {
    id = await Server.cases.duplicate(case.id)
    toasts.show("This is the copy, which only you can see.")
    router.push("/cases/{id}")
  }

  fn delete() {
    detail = "Its evidence, findings, notes and class will be gone for good."
    if await dialog.confirm(
      "Delete this draft?",
      detail: detail,
      accept: "Delete it",
      is_destructive: true,
    ) {
      await changes.save(case.id, "Deleting the draft", () => {
        await Server.authoring.delete_draft(case.id, @decision.seen)
      })

      router.push("/")
    }
  }

  <menus.Menu class="icon" aria-label="More for this case">
    view label() { <Icon name={icons.ellipsis}/> }
    if case.may_copy {
      <menus.MenuItem on.click={await make_copy()}>"Copy to a new draft"</menus.MenuItem>
    }
    if case.stage is :draft {
      <menus.MenuItem on.click={@is_editing = true}>"Edit the briefing"</menus.MenuItem>
      <menus.MenuItem on.click={await delete()}>"Delete the draft"</menus.MenuItem>
    } else if case.stage is :open {
      <menus.MenuItem on.click={@is_moving_deadline = true}>"Change the deadline"</menus.MenuItem>
      <menus.MenuItem on.click={await Server.stages.return_to_draft(case.id)}>
        "Make it a draft again"
      </menus.MenuItem>
    }
  </menus.Menu>
  if @is_moving_deadline {
    <DeadlineDialog case={case} on.close={@is_moving_deadline = false}/>
  }
  if @is_editing {
    <EditBriefingDialog case_id={case.id} briefing={case.briefing} on.close={@is_editing = false}/>
  }
}
