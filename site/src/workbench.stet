// The evidence beside a list of findings. A lead writes her notes here, and a trainee their report,
// and both do it by linking cards to findings.
import icons { Icon }
import widgets/floating
import widgets/menus
import ../../share/case_file { Card, CardId, CaseFile, Finding, FindingId }
import ./evidence { CardChip }
import ./labels

// A narrow screen shows one side at a time.
pub view Workbench(side_title: Str, evidence: view(), side: view()) {
  var shows_side = false

  <div class="workbench" class.shows-side={@shows_side}>
    <div class="switcher segmented">
      <button aria-pressed={not @shows_side} on.click={@shows_side = false}>"Evidence"</button>
      <button aria-pressed={@shows_side} on.click={@shows_side = true}>{side_title}</button>
    </div>
    <div class="evidence-side stack">evidence()</div>
    <aside aria-label={side_title}>side()</aside>
  </div>
}

pub data Choice { finding: FindingId, is_linked: Bool }

// A card's menu of the findings, with a tick at each one that it's linked to. It opens to
// the side, so that the card can still be read.
pub view LinkMenu(file: CaseFile, card: Card, verb: Str, linked: [FindingId], on.choose: Choice) {
  <menus.Menu
    class="small"
    aria-label="{labels.card_label(file, card)}: {verb}"
    popup_class="link-menu"
    placement={floating.Placement { side: :right, align: :center, gap: 18 }}
  >
    view label() { "{verb}" <Icon name={icons.chevron_down}/> }
    for finding in file.findings {
      is_linked = linked.has(finding.id)
      <menus.CheckboxItem
        checked={is_linked}
        on.click={on.choose(Choice { finding: finding.id, is_linked: not is_linked })}
      >
        <span>"{labels.finding_number(file, finding.id)}. {finding.statement}"</span>
      </menus.CheckboxItem>
    }
  </menus.Menu>
}

// The numbers of the findings that a card is linked to.
pub view FindingNumbers(file: CaseFile, linked: [FindingId]) {
  for finding in file.findings if linked.has(finding.id) {
    <span class="finding-number small" data-tip={finding.statement}>
      <span class="sr-only">"Finding "</span>
      "{labels.finding_number(file, finding.id)}"
    </span>
  }
}

// `children` is for buttons.
pub view FindingHeading(file: CaseFile, finding: Finding, children: view()) {
  <div class="finding-heading">
    <span class="finding-number">"{labels.finding_number(file, finding.id)}"</span>
    <div>
      <p class="eyebrow">{finding.topic.label}</p>
      <h3>{finding.statement}</h3>
    </div>
    children()
  </div>
}

// `button` is drawn in each chip.
pub view CardChips(file: CaseFile, cards: [CardId], button: view(Card)) {
  if not cards.is_empty() {
    <ul class="card-chips">
      for card in labels.cards_in_order(file, cards) {
        <CardChip file={file} card={card}>button(card)</CardChip>
      }
    </ul>
  }
}
