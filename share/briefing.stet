// What a trainee is told before they see any evidence. A form shows the message after each `where`.

pub type FactoryName = Text
  where not it.is_blank() and it.char_count() <= 80, "Name the factory, in up to 80 characters."

pub type Story = Text where it.char_count() <= 2_000, "Keep the briefing to 2,000 characters."

// It's at least 2, so that a finding can always be corroborated.
pub type CitationLimit = Int where 2 <= it <= 12, "Choose a number from 2 to 12."

pub data Briefing {
  factory: FactoryName,
  story: Story = "",

  // Without a limit on citations, a trainee could earn every credit by citing every card.
  citation_limit: CitationLimit = 4,

  // Whether findings can be followed up, and reports get a score. The default is what a case that
  // was saved before this setting is read with. A new case has it on.
  scores_judgment: Bool = false,
}
