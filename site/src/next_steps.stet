// What a trainee would check about a finding that they follow up. It's saved as it's typed.
import calls { SavedText }
import typing
import ../../share/case_file { FindingId }
import ../../share/report { max_next_step }
import ../../src/reports
import ./turns { Turn }

// A report is secret, and a classroom's devices are often shared.
live texts = typing.saver("next steps", keep_on_device: false)

// Each field as this tab last saved it.
var written = Map<Text, SavedText>()

// What a field held after a keystroke that's still waiting for its turn.
data Keystroke { turn: Turn, field: Text, text: Text }

var keystrokes: List<Keystroke> = []

fn field_for(case_id: Str, finding: FindingId) -> Text { "{case_id}/{Int(finding)}/" }

task save_next_steps {
  await @texts.keep_saving((field, typed) => {
    [case_id, id, _] = field.split('/').list() else panic("`field_for` names each field")
    finding = FindingId(id.to_int() else panic("`field_for` names each field"))
    @written[field] = await Server.reports.write_next_step(case_id, finding, typed)
  })
}

// Holds a keystroke until the changes before it have been sent.
action write(case_id: Text, finding: FindingId, saved: SavedText, text: Text) {
  overlap if running

  field = field_for(case_id, finding)
  before = @written.get(field)
  await turns.hold(case_id, turn => {
    @keystrokes.push(Keystroke { turn, field, text })
    on_exit(() => @keystrokes.retain(it => it.turn != turn))
    await until turns.is_due(turn)
  })

  // If earlier typing was saved meanwhile, this follows on from it, and doesn't clash with it.
  base = if @written.get(field) is some(since) and since != before { since } else { saved }
  @texts.set(field, base, text)
}

// Sends all that has been typed for the case, and says whether it was saved.
pub fn finish_saving(case_id: Text) -> Bool { await @texts.finish_saving(prefix: "{case_id}/") }

// What the field holds, if that isn't `saved`.
pub fn unsaved_text(case_id: Str, finding: FindingId, saved: Str) -> Text? {
  text = @texts.get(field_for(case_id, finding), SavedText { text: saved })
  if text == saved { none } else { text }
}

// Otherwise text that was refused would come back if its finding were added afresh.
pub fn discard_unsaved(case_id: Str, finding: FindingId) {
  @texts.discard(field_for(case_id, finding))
}

// Puts an unsaved text back. One that's too long can be shortened, and will then replace `saved`.
// Any other wasn't typed over `saved`, so its author is asked which to keep.
pub fn put_back(case_id: Str, finding: FindingId, saved: SavedText, text: Str) {
  base = if text.char_count() > max_next_step { saved } else { SavedText {} }
  @texts.set(field_for(case_id, finding), base, text)
}

pub view NextStepField(
  case_id: Text,
  finding: FindingId,
  number: Int,  // the finding's, on the screen
  saved: SavedText,
  is_locked: Bool,
) {
  live field = field_for(case_id, finding)
  live text = @keystrokes.last_where(it => it.field == @field)?.text else @texts.get(@field, saved)

  <label>
    <span>"Next step"<span class="sr-only">" for finding {number}"</span></span>
    <textarea
      rows="2"
      placeholder="What would you check? This is optional, and isn't marked."
      data-never-store=""
      readonly={is_locked}
      value={@text}
      on.input={write(case_id, finding, saved, value)}
    ></textarea>
  </label>
  if not @text.is_empty() {
    <small class="length muted">"{@text.char_count()} of {max_next_step} characters"</small>
  }
  <typing.Problem texts={@texts} field={@field} saved={saved}/>
}

// This also quotes a next step that was refused, once its field has gone. It never says "Saved",
// since it knows nothing of the rest of the report.
pub view UnsavedSteps() {
  if @texts.has_loaded and not @texts.is_saved {
    <div class="saving"><typing.Status texts={@texts}/></div>
  }
}

pub view NextStep(text: Str) {
  if not text.is_blank() { <p class="next-step"><b>"Next step: "</b>{text}</p> }
}
