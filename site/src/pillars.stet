// A finding drawn as a beam, with one pillar under it for each source. More cards from a source
// only divide up the same pillar.
import ../../share/case_file { CardId, CaseFile }
import ../../share/report { Verdict }
import ./labels

pub view Pillars(file: CaseFile, cards: [CardId], verdict: Verdict, label: Str) {
  live sources = labels.sources_of(file, cards)

  <div
    class="structure {verdict.name}"
    role="img"
    aria-label="{label}: {labels.spread(file, cards)}"
  >
    <div class="beam">{label}</div>
    <div class="pillars">
      for source in @sources key source {
        <div class="support">
          <div class="pillar ink-{labels.source_hue(file, source)}">
            for card in file.cards_from(source) if cards.has(card.id) {
              <span>"{labels.card_label(file, card)} "</span>
            }
          </div>
          <small>{file.source(source)?.details.name else ""}</small>
        </div>
      }
      for missing in @sources.size..2 {
        <div class="support">
          <div class="gap"></div>
          <small>
            if missing == 0 { "No source" } else { "No second source" }
          </small>
        </div>
      }
    </div>
  </div>
}
