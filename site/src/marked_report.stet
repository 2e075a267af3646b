// One report after closing: how each finding stood up and why, and what was overlooked.
import ../../share/case_file { CardId, CaseFile }
import ../../share/report { Mark, Marks, Verdict }
import ../../src/notes { Note }
import ./pillars { Pillars }
import ./workbench { CardChips, FindingHeading }

pub view MarkedFindings(file: CaseFile, notes: List<Note>, marks: Marks) {
  <div class="debrief">
    <dl class="stats">
      <div>
        <dt>"Credits"</dt>
        <dd class="success">"{marks.credits()} of {marks.possible}"</dd>
      </div>
      <div><dt>"On one source"</dt><dd>"{marks.count(:one_source)}"</dd></div>
      <div><dt>"Unsupported"</dt><dd>"{marks.count(:unsupported)}"</dd></div>
      <div><dt>"Overlooked"</dt><dd>"{marks.overlooked.size}"</dd></div>
    </dl>

    <h2>"Findings reported"</h2>
    if marks.chosen.is_empty() { <p class="empty">"This report has no findings."</p> }
    for mark in marks.chosen.sorted_by(it => Int(it.verdict)) {
      note = notes.first_where(it => it.finding == mark.finding) else continue
      <Reported file={file} mark={mark} note={note}/>
    }

    <h2>"Well-supported findings that were overlooked"</h2>
    if marks.overlooked.is_empty() {
      <p class="empty">"None. Every one of them is in this report."</p>
    }
    for note in notes if marks.overlooked.has(note.finding) {
      <Overlooked file={file} note={note}/>
    }
  </div>
}

// `earned` is the report's verdict, and `possible` is the best that the file allows.
table reason(earned: Verdict, possible: Verdict) -> Str {
  :corroborated | _             => "Independent sources agree, so this earns a credit."
  :one_source   | :corroborated => "All of the support cited is from one source. The file has a second."
  :one_source   | _             => "The whole file has only one source for this, so it's worth following up but can't be reported yet."
  :unsupported  | :corroborated => "The file does back this up, but not with what was cited."
  :unsupported  | :one_source   => "Nothing cited supports this, and the file has only one source that does."
  :unsupported  | :unsupported  => "Nothing in the file supports this."
}

view Reported(file: CaseFile, mark: Mark, note: Note) {
  <article class="marked reported card">
    <Pillars file={file} cards={mark.held} verdict={mark.verdict} label={mark.verdict.label}/>
    <Discussion file={file} note={note}>
      <p class="reason">{reason(mark.verdict, note.verdict)}</p>
      <dl>
        <CardGroup class="held" title="Cited, and supports it" file={file} cards={mark.held}/>
        <CardGroup class="stray" title="Cited, but doesn't" file={file} cards={mark.stray}/>
        <CardGroup
          class="unused"
          title="Supports it, not cited"
          file={file}
          cards={note.cards.filter(card => not mark.held.has(card))}
        />
      </dl>
    </Discussion>
  </article>
}

view Overlooked(file: CaseFile, note: Note) {
  <article class="marked overlooked card">
    <Pillars file={file} cards={note.cards} verdict={note.verdict} label="Overlooked"/>
    <Discussion file={file} note={note}>
      <dl><CardGroup title="Supported by" file={file} cards={note.cards}/></dl>
    </Discussion>
  </article>
}

view Discussion(file: CaseFile, note: Note, children: view()) {
  finding = file.finding(note.finding) else return

  <div class="discussion">
    <FindingHeading file={file} finding={finding}/>
    children()
    if not note.explanation.is_blank() {
      <p class="explanation"><b>"The lead's note: "</b>{note.explanation}</p>
    }
  </div>
}

view CardGroup(title: Str, file: CaseFile, cards: [CardId], ...div) {
  if not cards.is_empty() {
    <div ...><dt>{title}</dt><dd><CardChips file={file} cards={cards}/></dd></div>
  }
}
