// A case's cards, grouped by source. Each screen adds its own buttons.
import icons { Icon }
import text_search
import unicode
import widgets/tooltips
import ../../share/case_file { Card, CaseFile, Source, SourceKind }
import ./labels

pub view EvidenceBoard(file: CaseFile, source_buttons: view(Source), card_footer: view(Card)) {
  var search = ""

  <div class="board">
    <header class="row">
      <hgroup>
        <h2>"Evidence"</h2><p>{labels.spread(file, file.cards.map(card => card.id))}</p>
      </hgroup>
      if not file.cards.is_empty() {
        <input
          type="search"
          aria-label="Search the evidence"
          placeholder="Search the evidence"
          value={edit @search}
        />
      }
    </header>
    for source in file.sources {
      cards = file.cards_from(source.id).filter(card => matches(source, card, @search))
      if cards.is_empty() and not @search.is_blank() { continue }
      <div class="source ink-{labels.source_hue(file, source.id)}">
        <header class="row">
          <span class="letter">{labels.source_letter(file, source.id)}</span>
          <h3>{source.details.name}</h3>
          <KindLabel kind={source.details.kind}/>
          <div class="row end">source_buttons(source)</div>
        </header>
        <ul class="cards">
          for card in cards {
            <li class="evidence-card">
              <CardText file={file} card={card}/>
              <footer>card_footer(card)</footer>
            </li>
          }
        </ul>
      </div>
    }
    if not @search.is_blank() and not has_match(file, @search) {
      <p class="empty">"No card mentions “{@search}”."</p>
    }
  </div>
}

fn matches(source: Source, card: Card, search: Str) -> Bool {
  text = "{source.details.name} {card.details.title} {card.details.evidence}"
  unicode.words(search).all(word => text_search.contains(text, word))
}

fn has_match(file: CaseFile, search: Str) -> Bool {
  file.sources.any(source => file.cards_from(source.id).any(card => matches(source, card, search)))
}

view KindLabel(kind: SourceKind) {
  <span class="kind">
    match kind {
      :document => <Icon name={icons.file_text}/>
      :interview => <Icon name={icons.message_square_quote}/>
      :observation => <Icon name={icons.footprints}/>
    }
    {kind.label}
  </span>
}

view CardText(file: CaseFile, card: Card) {
  <h4><span class="card-label">{labels.card_label(file, card)}</span>" {card.details.title}"</h4>
  <p class="evidence">{card.details.evidence}</p>
}

// A card's label and title, which show the whole card under the pointer. `children` is for a
// button.
pub view CardChip(file: CaseFile, card: Card, children: view()) {
  live hue = labels.source_hue(file, card.details.source)

  <li class="card-chip ink-{@hue}">
    <tooltips.HoverCard delay={250ms}>
      view label() {
        <span class="chip-text" tabindex="0">
          <b>{labels.card_label(file, card)}</b>
          " {card.details.title}"
        </span>
      }
      <div class="preview ink-{@hue}">
        <CardText file={file} card={card}/>
        <small class="muted">{file.source(card.details.source)?.details.name else ""}</small>
      </div>
    </tooltips.HoverCard>
    children()
  </li>
}
