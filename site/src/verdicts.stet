// How a verdict looks: a beam that stands on two pillars, tips over on one, or lies on the ground.
import ../../share/report { Verdict }

pub table tone(verdict: Verdict) -> Literal {
  :corroborated => "success"
  :one_source   => "warning"
  :unsupported  => "danger"
}

pub view VerdictIcon(verdict: Verdict, ...svg) {
  <svg class="verdict-icon" viewBox="0 0 24 24" aria-hidden="true" ...>
    match verdict {
      :corroborated => <path d="M3 5h18M7 9v11M17 9v11"/>
      :one_source => <path d="M3 4l18 7M8 11v9"/>
      :unsupported => <path d="M3 20h7M14 20l7-4"/>
    }
  </svg>
}

pub view VerdictBadge(verdict: Verdict, label: Str) {
  <span class="badge verdict {tone(verdict)}"><VerdictIcon verdict={verdict}/>{label}</span>
}

// For the lead's notes, where a verdict is about the whole file and not about one report.
pub table strength(verdict: Verdict) -> Str {
  :corroborated => "Well supported"
  :one_source   => "Only one source"
  :unsupported  => "No evidence"
}
