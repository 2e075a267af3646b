// The marking rule, in three pictures.
import ../../share/report { Verdict }
import ./verdicts { VerdictIcon }

table meaning(verdict: Verdict) -> Str {
  :corroborated => "Supporting cards from two or more sources. It earns a credit."
  :one_source   => "However many cards you cite, one source is one voice."
  :unsupported  => "None of the cards that you cite supports it."
}

pub view RuleGuide() {
  <ul class="rule-guide">
    for verdict in Verdict.all {
      <li>
        <span class="picture {verdicts.tone(verdict)}"><VerdictIcon verdict={verdict}/></span>
        <div><b>{verdict.label}</b><small class="muted">{meaning(verdict)}</small></div>
      </li>
    }
  </ul>
}
