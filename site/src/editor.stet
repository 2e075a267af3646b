// A draft, as its lead writes it.
import calls
import icons { Icon }
import widgets/dialog
import widgets/menus
import ../../share/case_file { Card, CaseFile, Finding, Source }
import ../../share/report { Link }
import ../../src/authoring { FindingDetails, WholeCard, WholeFinding }
import ../../src/notes { Note }
import ./changes
import ./evidence { EvidenceBoard }
import ./file_forms
import ./labels
import ./notes_view { NotedFinding }
import ./optimistic
import ./workbench { Choice, FindingNumbers, LinkMenu, Workbench }

pub view Editor(case_id: Text, file: CaseFile, notes: List<Note>) {
  var is_adding_source = false

  <p class="muted">
    "Trainees see the order you write cards in, so writing finding by finding hints at your notes."
  </p>
  <Workbench side_title="Findings and notes">
    view evidence() {
      <EvidenceBoard file={file}>
        view source_buttons(source) {
          <SourceButtons case_id={case_id} file={file} source={source}/>
        }
        view card_footer(card) {
          <CardButtons case_id={case_id} file={file} card={card} notes={notes}/>
        }
      </EvidenceBoard>
      if file.sources.is_empty() {
        <p class="empty">
          "Begin with a source, such as a payroll sheet, an interview or a walk through the floor. Then write what it shows as cards."
        </p>
      }
      <button class="add" on.click={@is_adding_source = true}>
        <Icon name={icons.plus}/>
        "Add a source"
      </button>
    }
    view side() {
      <Findings case_id={case_id} file={file} notes={notes}/>
    }
  </Workbench>
  if @is_adding_source {
    <file_forms.NewSourceDialog case_id={case_id} on.close={@is_adding_source = false}/>
  }
}

view SourceButtons(case_id: Text, file: CaseFile, source: Source) {
  live decision = calls.deciding_on(source)
  var is_editing = false
  var is_adding_card = false

  fn delete() {
    await changes.save(case_id, "Deleting “{source.details.name}”", () => {
      await Server.authoring.delete_source(case_id, @decision.seen)
    })
  }

  <button
    class="ghost small"
    aria-label="Add a card to {source.details.name}"
    on.click={@is_adding_card = true}
  >
    <Icon name={icons.plus}/>
    "Add a card"
  </button>
  <EditMenu name={source.details.name} on.edit={@is_editing = true} on.delete={await delete()}/>
  if @is_editing {
    <file_forms.EditSourceDialog case_id={case_id} source={source} on.close={@is_editing = false}/>
  }
  if @is_adding_card {
    <file_forms.NewCardDialog
      case_id={case_id}
      file={file}
      source={source.id}
      on.close={@is_adding_card = false}
    />
  }
}

view CardButtons(case_id: Text, file: CaseFile, card: Card, notes: List<Note>) {
  live saved = notes_view.supported_by(notes, card.id)
  live supported = file.findings.map(finding => finding.id).filter(finding => {
    link = Link { card: card.id, finding }
    optimistic.latest(case_id, it => it.is_linked(link)) else @saved.has(finding)
  })

  live decision = calls.deciding_on(WholeCard { card, supports: @saved })
  var is_editing = false

  fn tick(choice: Choice) {
    (label, number) = (labels.card_label(file, card), labels.finding_number(file, choice.finding))
    verb: Str = if choice.is_linked { "Ticking" } else { "Unticking" }
    link = Link { card: card.id, finding: choice.finding }
    optimistic.save_in_background(
      case_id,
      "{verb} finding {number} under {label}",
      :support(link, choice.is_linked),
    )
  }

  fn delete() {
    await changes.save(case_id, "Deleting “{card.details.title}”", () => {
      await Server.authoring.delete_card(case_id, @decision.seen)
    })
  }

  <FindingNumbers file={file} linked={@supported}/>
  <span class="row end">
    <EditMenu name={card.details.title} on.edit={@is_editing = true} on.delete={await delete()}/>
    if not file.findings.is_empty() {
      <LinkMenu
        file={file}
        card={card}
        verb="Supports"
        linked={@supported}
        on.choose={tick(value)}
      />
    }
  </span>
  if @is_editing {
    <file_forms.EditCardDialog
      case_id={case_id}
      file={file}
      card={card}
      on.close={@is_editing = false}
    />
  }
}

view Findings(case_id: Text, file: CaseFile, notes: List<Note>) {
  var is_adding = false

  <hgroup>
    <h2>"Findings and notes"</h2>
    <p>
      "Trainees choose from these findings. What supports each one stays hidden until you close the case."
    </p>
  </hgroup>
  if file.findings.is_empty() {
    <p class="empty">
      "Write some that the evidence backs up, some that rest on one source, and some that only sound likely."
    </p>
  }
  for finding in file.findings {
    note = notes.first_where(it => it.finding == finding.id) else continue
    <EditableFinding case_id={case_id} file={file} finding={finding} note={note}/>
  }
  <button class="add" on.click={@is_adding = true}><Icon name={icons.plus}/>"Add a finding"</button>
  if @is_adding {
    <file_forms.NewFindingDialog case_id={case_id} on.close={@is_adding = false}/>
  }
}

view EditableFinding(case_id: Text, file: CaseFile, finding: Finding, note: Note) {
  live decision = calls.deciding_on(WholeFinding { finding, note })
  live details = FindingDetails {
    topic: finding.topic,
    statement: finding.statement,
    explanation: note.explanation,
  }

  var is_editing = false

  fn delete() {
    await changes.save(case_id, "Deleting “{finding.statement}”", () => {
      await Server.authoring.delete_finding(case_id, @decision.seen)
    })
  }

  <NotedFinding file={file} finding={finding} note={note}>
    <EditMenu name={finding.statement} on.edit={@is_editing = true} on.delete={await delete()}/>
  </NotedFinding>
  if @is_editing {
    <file_forms.EditFindingDialog
      case_id={case_id}
      id={finding.id}
      details={@details}
      on.close={@is_editing = false}
    />
  }
}

view EditMenu(name: Str, on.edit, on.delete) {
  <menus.Menu class="ghost icon small" aria-label="Change {name}">
    view label() { <Icon name={icons.ellipsis}/> }
    <menus.MenuItem on.click={on.edit()}>"Edit"</menus.MenuItem>
    <menus.MenuItem
      on.click={
        if await dialog.confirm("Delete “{name}”?", accept: "Delete it", is_destructive: true) {
          await on.delete()
        }
      }
    >
      "Delete"
    </menus.MenuItem>
  </menus.Menu>
}
