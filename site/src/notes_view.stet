// The file with the lead's notes on it, for reading.
import ../../share/case_file { CardId, CaseFile, Finding, FindingId }
import ../../src/notes { Note }
import ./evidence { EvidenceBoard }
import ./labels
import ./verdicts { VerdictBadge }
import ./workbench { CardChips, FindingHeading, FindingNumbers, Workbench }

pub fn supported_by(notes: [Note], card: CardId) -> List<FindingId> {
  notes.filter(note => note.cards.has(card)).map(note => note.finding)
}

pub view NotesView(file: CaseFile, notes: List<Note>) {
  <Workbench side_title="Findings and notes">
    view evidence() {
      <EvidenceBoard file={file}>
        view card_footer(card) {
          supported = supported_by(notes, card.id)
          <small class="muted">
            if supported.is_empty() { "Supports no finding" } else { "Supports" }
          </small>
          <FindingNumbers file={file} linked={supported}/>
        }
      </EvidenceBoard>
    }
    view side() {
      <h2>"Findings and notes"</h2>
      for note in notes {
        finding = file.finding(note.finding) else continue
        <NotedFinding file={file} finding={finding} note={note}/>
      }
    }
  </Workbench>
}

// `children` is for buttons.
pub view NotedFinding(file: CaseFile, finding: Finding, note: Note, children: view()) {
  <article class="side-finding">
    <FindingHeading file={file} finding={finding}>children()</FindingHeading>
    <CardChips file={file} cards={note.cards}/>
    <div class="row">
      <VerdictBadge verdict={note.verdict} label={verdicts.strength(note.verdict)}/>
      <small class="spread muted">{labels.spread(file, note.cards)}</small>
    </div>
    if not note.explanation.is_blank() { <p class="explanation">{note.explanation}</p> }
  </article>
}
