// The dialogs in which a lead adds or edits a source, a card or a finding.
import calls { Edit }
import editing { Draft }
import ../../share/case_file {
  Card, CardDetails, CaseFile, FindingId, Source, SourceDetails, SourceId, SourceKind, Topic,
}
import ../../src/authoring { FindingDetails }
import ./changes
import ./labels
import ./layout { Field, FormButtons, FormDialog, TextArea }

// ## Sources

pub view NewSourceDialog(case_id: Text, on.close) {
  var draft = Draft<SourceDetails>.blank()

  fn save(details: SourceDetails) {
    await changes.save(case_id, "Adding the source “{details.name}”", () => {
      _ = await Server.authoring.add_source(case_id, details)
    })

    on.close()
  }

  <FormDialog title="Add a source" on.close={on.close()}>
    <form edits={edit @draft} key={case_id} on.submit={await save(form)}>
      <SourceFields source={edit @draft}/>
      <FormButtons save="Save" on.cancel={on.close()}/>
    </form>
  </FormDialog>
}

pub view EditSourceDialog(case_id: Text, source: Source, on.close) {
  var draft = Draft.of(source.details)

  fn save(change: Edit<SourceDetails>) {
    await changes.save(case_id, "Editing the source “{source.details.name}”", () => {
      await Server.authoring.edit_source(case_id, source.id, change)
    })

    on.close()
  }

  <FormDialog title="Edit the source" on.close={on.close()}>
    <form edits={edit @draft} key={source.id} on.submit={await save(form)}>
      <SourceFields source={edit @draft}/>
      <FormButtons save="Save" on.cancel={on.close()}/>
    </form>
  </FormDialog>
}

view SourceFields(edit source: Draft<SourceDetails>) {
  <Field
    label="Name"
    value={edit @source.name}
    placeholder="Payroll sheets, or Interview with Rina"
    required
    autofocus
  />
  <label>
    "Kind"
    <select value={edit @source.kind}>
      for kind in SourceKind.all { <option value={kind.name}>{kind.label}</option> }
    </select>
  </label>
  <small class="muted">
    "Each source counts as independent of the others. If two things only repeat each other, file them under one."
  </small>
}

// ## Cards

pub view NewCardDialog(case_id: Text, file: CaseFile, source: SourceId, on.close) {
  var draft = Draft<CardDetails>.blank().preset((edit new) => new.source.set(source))

  fn save(details: CardDetails) {
    await changes.save(case_id, "Adding the card “{details.title}”", () => {
      _ = await Server.authoring.add_card(case_id, details)
    })

    on.close()
  }

  <FormDialog title="Add a card" on.close={on.close()}>
    <form edits={edit @draft} key={source} on.submit={await save(form)}>
      <CardFields file={file} card={edit @draft}/>
      <FormButtons save="Save" on.cancel={on.close()}/>
    </form>
  </FormDialog>
}

pub view EditCardDialog(case_id: Text, file: CaseFile, card: Card, on.close) {
  var draft = Draft.of(card.details)

  fn save(change: Edit<CardDetails>) {
    await changes.save(case_id, "Editing the card “{card.details.title}”", () => {
      await Server.authoring.edit_card(case_id, card.id, change)
    })

    on.close()
  }

  <FormDialog title="Edit the card" on.close={on.close()}>
    <form edits={edit @draft} key={card.id} on.submit={await save(form)}>
      <CardFields file={file} card={edit @draft}/>
      <FormButtons save="Save" on.cancel={on.close()}/>
    </form>
  </FormDialog>
}

view CardFields(file: CaseFile, edit card: Draft<CardDetails>) {
  <Field label="Title" value={edit @card.title} required autofocus/>
  <TextArea label="What the auditor sees or hears" value={edit @card.evidence} required/>
  <label>
    "Source"
    <select value={edit @card.source}>
      for source in file.sources {
        <option value={source.id}>
          "{labels.source_letter(file, source.id)}. {source.details.name}"
        </option>
      }
    </select>
  </label>
}

// ## Findings

pub view NewFindingDialog(case_id: Text, on.close) {
  var draft = Draft<FindingDetails>.blank()

  fn save(details: FindingDetails) {
    await changes.save(case_id, "Adding the finding “{details.statement}”", () => {
      _ = await Server.authoring.add_finding(case_id, details)
    })

    on.close()
  }

  <FormDialog title="Add a possible finding" on.close={on.close()}>
    <form edits={edit @draft} key={case_id} on.submit={await save(form)}>
      <FindingFields finding={edit @draft}/>
      <FormButtons save="Save" on.cancel={on.close()}/>
    </form>
  </FormDialog>
}

pub view EditFindingDialog(case_id: Text, id: FindingId, details: FindingDetails, on.close) {
  var draft = Draft.of(details)

  fn save(change: Edit<FindingDetails>) {
    await changes.save(case_id, "Editing the finding “{details.statement}”", () => {
      await Server.authoring.edit_finding(case_id, id, change)
    })

    on.close()
  }

  <FormDialog title="Edit the finding" on.close={on.close()}>
    <form edits={edit @draft} key={id} on.submit={await save(form)}>
      <FindingFields finding={edit @draft}/>
      <FormButtons save="Save" on.cancel={on.close()}/>
    </form>
  </FormDialog>
}

view FindingFields(edit finding: Draft<FindingDetails>) {
  <Field
    label="Finding"
    value={edit @finding.statement}
    placeholder="Overtime is paid at the ordinary rate"
    required
    autofocus
  />
  <label>
    "Topic"
    <select value={edit @finding.topic}>
      for topic in Topic.all { <option value={topic.name}>{topic.label}</option> }
    </select>
  </label>
  <TextArea
    label="Your explanation"
    value={edit @finding.explanation}
    placeholder="Why it does or doesn't stand. Trainees read this after closing."
    data-never-store=""
  />
  <small class="muted">
    "This isn't kept on your device, so a reload loses it until it's saved."
  </small>
}
