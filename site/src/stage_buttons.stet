// The buttons that open and close a case, and the badge that says where it stands.
import editing { Draft }
import icons { Icon }
import locale
import widgets/dialog
import widgets/relative_time { RelativeTime }
import ../../share/stage { Stage }
import ../../src/cases { ShownCase }
import ../../src/classes { Member }
import ../../src/notes { Note }
import ../../src/stages
import ./changes
import ./class_picker { nobody_can_start }
import ./layout { Field, FormButtons, FormDialog }

pub view StageBadge(stage: Stage) {
  match stage {
    :draft => <span class="stage badge">"Draft"</span>
    :open => <span class="stage badge primary">"Open"</span>
    :closed => <span class="stage badge">"Closed"</span>
  }
}

pub view Deadline(at: Moment) {
  <span class="deadline">
    <Icon name={icons.clock}/> "Closes " <RelativeTime at={at}/> " ({locale.date_time(at)})"
  </span>
}

pub view OpenButton(case: ShownCase, notes: List<Note>, class_size: Int) {
  var is_asking = false

  action open(deadline: Moment?) {
    skip if running

    if await changes.open_case(case.id, deadline) { @is_asking = false }
  }

  // Opening may still be waiting for earlier changes.
  fn cancel() {
    open.stop()
    @is_asking = false
  }

  <button class="primary" on.click={@is_asking = true}>
    <Icon name={icons.send}/>"Open to trainees"
  </button>
  if @is_asking {
    <FormDialog title="Open this case?" on.close={cancel()}>
      <form on.submit={open(form)}>
        <dl class="stats">
          <div>
            <dt>"Can earn credit"</dt><dd>"{notes.count(it => it.verdict is :corroborated)}"</dd>
          </div>
          <div>
            <dt>"Only one source"</dt><dd>"{notes.count(it => it.verdict is :one_source)}"</dd>
          </div>
          <div>
            <dt>"No evidence"</dt><dd>"{notes.count(it => it.verdict is :unsupported)}"</dd>
          </div>
        </dl>
        <p>
          "The class and the admins will be able to read the briefing, the cards and the findings, but not your notes. Once someone has started, you can't change any of them."
        </p>
        if class_size == 0 {
          <p class="alert warning">"{nobody_can_start} You can add people once it's open."</p>
        } else {
          <p>"The class has {class_size.with_noun("person", "people")}."</p>
        }
        <DeadlineField name="deadline"/>
        <FormButtons save="Open it" on.cancel={cancel()}/>
      </form>
    </FormDialog>
  }
}

pub view DeadlineDialog(case: ShownCase, on.close) {
  var draft = Draft.of(case.deadline)

  <FormDialog title="When should it close?" on.close={on.close()}>
    <form
      edits={edit @draft}
      key={case.id}
      on.submit={
        await Server.stages.move_deadline(case.id, form)
        on.close()
      }
    >
      <DeadlineField value={edit @draft}/>
      <FormButtons save="Save" on.cancel={on.close()}/>
    </form>
  </FormDialog>
}

view DeadlineField(...input) {
  <Field label="Deadline (optional)" type="datetime-local" .../>
  <small class="muted">
    "The case closes by itself then. Without one, it stays open until you close it."
  </small>
}

pub view CloseButton(case_id: Text, roster: List<Member>) {
  fn close() {
    working = roster.filter(it => it.status is :working).map(it => copy it.id)
    absent = roster.count(it => it.status is :not_started)
    var warning = ""
    if not working.is_empty() {
      warning += "{working.size.with_noun("trainee is", "trainees are")} still working. "
    }

    if absent > 0 {
      warning += "{absent.with_noun("trainee hasn't", "trainees haven't")} started. "
    }

    detail = "{warning}Every report will be marked as it stands, and the notes will be shown to those who took part. You can't undo this."
    if await dialog.confirm("Close this case?", detail: detail, accept: "Close it") {
      await Server.stages.close(case_id, working)
    }
  }

  <button class="primary" on.click={await close()}>
    <Icon name={icons.stamp}/>"Close and mark"
  </button>
}
