// The marking rule, in three pictures.
import ../../share/report { Verdict }
import ./verdicts { VerdictIcon }

table meaning(verdict: Verdict, scores_judgment: Bool) -> Str {
  :corroborated | true  => "Supporting cards from two or more sources. It earns a credit if you report it."
  :corroborated | false => "Supporting cards from two or more sources. It earns a credit."
  :one_source   | _     => "However many cards you cite, one source is one voice."
  :unsupported  | _     => "None of the cards that you cite supports it."
}

pub view RuleGuide(scores_judgment: Bool = false) {
  <ul class="rule-guide">
    for verdict in Verdict.all {
      <li>
        <span class="picture {verdicts.tone(verdict)}"><VerdictIcon verdict={verdict}/></span>
        <div>
          <b>{verdict.label}</b><small class="muted">{meaning(verdict, scores_judgment)}</small>
        </div>
      </li>
    }
  </ul>
}
