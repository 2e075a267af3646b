// One report after closing: how each finding stood up and why, and what was left out.
import ../../share/case_file { CardId, CaseFile }
import ../../share/report { Mark, Marks, points, Stance, Verdict }
import ../../src/notes { Note }
import ./next_steps { NextStep }
import ./outcomes
import ./pillars { Pillars }
import ./scores
import ./workbench { CardChips, FindingHeading }

pub view MarkedFindings(file: CaseFile, notes: List<Note>, marks: Marks) {
  live scores_judgment = marks.score is not none

  <div class="debrief">
    <dl class="stats">
      if marks.score is some(score) {
        <div><dt>"Score"</dt><dd>{scores.out_of_best(score)}</dd></div>
      }
      <div>
        <dt>"Credits"</dt>
        <dd class="success">"{marks.credits()} of {marks.possible}"</dd>
      </div>
      <div><dt>"On one source"</dt><dd>"{marks.count(:one_source)}"</dd></div>
      <div><dt>"Unsupported"</dt><dd>"{marks.count(:unsupported)}"</dd></div>
      <div><dt>"Overlooked"</dt><dd>"{marks.overlooked.size}"</dd></div>
      if @scores_judgment {
        <div><dt>"Missed follow-ups"</dt><dd>"{marks.missed.size}"</dd></div>
      }
    </dl>

    <h2>"Findings reported"</h2>
    if marks.chosen.is_empty() {
      <p class="empty">"This report has no findings."</p>
    } else if marks.chosen.all(it => it.stance is :follow_up) {
      <p class="empty">"None. Each finding in this report is a follow-up."</p>
    }
    <ChosenFindings file={file} notes={notes} marks={marks} stance={:report}/>

    if @scores_judgment {
      <h2>"Follow-ups"</h2>
      if marks.chosen.all(it => it.stance is :report) {
        <p class="empty">"Nothing was followed up."</p>
      }
      <ChosenFindings file={file} notes={notes} marks={marks} stance={:follow_up}/>
    }

    <h2>"Well-supported findings that were overlooked"</h2>
    if marks.overlooked.is_empty() {
      <p class="empty">"None. Every one of them is in this report."</p>
    }
    for note in notes if marks.overlooked.has(note.finding) {
      <LeftOut class="overlooked" label="Overlooked" file={file} note={note}/>
    }

    if @scores_judgment {
      <h2>"Missed follow-ups"</h2>
      if marks.missed.is_empty() {
        <p class="empty">"None. No finding that has just one source was left out."</p>
      }
      for note in notes if marks.missed.has(note.finding) {
        <LeftOut class="missed" label="Missed follow-up" file={file} note={note}/>
      }
    }
  </div>
}

view ChosenFindings(file: CaseFile, notes: List<Note>, marks: Marks, stance: Stance) {
  for mark in marks.chosen.sorted_by(it => Int(it.verdict)) if mark.stance == stance {
    note = notes.first_where(it => it.finding == mark.finding) else continue
    <Chosen file={file} mark={mark} note={note} scores_judgment={marks.score is not none}/>
  }
}

// `earned` is the report's verdict, and `possible` is the best that the file allows.
table reason(stance: Stance, earned: Verdict, possible: Verdict) -> Str {
  :report    | :corroborated | _             => "Independent sources agree, so this earns a credit."
  :follow_up | :corroborated | _             => "The file had enough to report this, and these cards would have earned a credit."
  :report    | :one_source   | :corroborated => "All of the support cited is from one source. The file has a second."
  :follow_up | :one_source   | :corroborated => "The file had enough to report this. It has a second source, which wasn't cited."
  :report    | :one_source   | _             => "The whole file has only one source for this, so it's worth following up but can't be reported yet."
  :follow_up | :one_source   | _             => "The whole file has only one source for this, so following it up is the right call."
  :report    | :unsupported  | :corroborated => "The file does back this up, but not with what was cited."
  :follow_up | :unsupported  | :corroborated => "The file had enough to report this, but nothing cited supports it."
  :report    | :unsupported  | :one_source   => "Nothing cited supports this, and the file has only one source that does."
  :follow_up | :unsupported  | :one_source   => "This is worth following up, but nothing cited supports it."
  _          | :unsupported  | :unsupported  => "Nothing in the file supports this."
}

view Chosen(file: CaseFile, mark: Mark, note: Note, scores_judgment: Bool) {
  live earned = points(mark.verdict, mark.stance)
  live is_reported = mark.stance is :report

  <article class="marked card" class.reported={@is_reported} class.followed-up={not @is_reported}>
    <Pillars file={file} cards={mark.held} verdict={mark.verdict} label={mark.verdict.label}/>
    <Discussion file={file} note={note}>
      if scores_judgment {
        <p class="points">
          <span class="badge" class.success={@earned > 0} class.danger={@earned < 0}>
            {scores.signed(@earned)}
          </span>
          " {outcomes.points_words(outcomes.when_chosen(mark.verdict, mark.stance))}"
        </p>
      }
      <p class="reason">{reason(mark.stance, mark.verdict, note.verdict)}</p>
      <NextStep text={mark.next_step}/>
      <dl>
        <CardGroup class="held" title="Cited, and supports it" file={file} cards={mark.held}/>
        <CardGroup class="stray" title="Cited, but doesn't" file={file} cards={mark.stray}/>
        <CardGroup
          class="unused"
          title="Supports it, not cited"
          file={file}
          cards={note.cards.filter(card => not mark.held.has(card))}
        />
      </dl>
    </Discussion>
  </article>
}

view LeftOut(label: Str, file: CaseFile, note: Note, ...article) {
  <article class="marked card" ...>
    <Pillars file={file} cards={note.cards} verdict={note.verdict} label={label}/>
    <Discussion file={file} note={note}>
      <dl><CardGroup title="Supported by" file={file} cards={note.cards}/></dl>
    </Discussion>
  </article>
}

view Discussion(file: CaseFile, note: Note, children: view()) {
  finding = file.finding(note.finding) else return

  <div class="discussion">
    <FindingHeading file={file} finding={finding}/>
    children()
    if not note.explanation.is_blank() {
      <p class="explanation"><b>"The lead's note: "</b>{note.explanation}</p>
    }
  </div>
}

view CardGroup(title: Str, file: CaseFile, cards: [CardId], ...div) {
  if not cards.is_empty() {
    <div ...><dt>{title}</dt><dd><CardChips file={file} cards={cards}/></dd></div>
  }
}
