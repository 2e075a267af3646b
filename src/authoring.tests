import server/scenarios
import ../share/report { Link, Verdict }
import ./account { joined, signed_in }
import ./heron { Heron }
import ./main { play }
import ./people { invited }
import ./notes
import ./cases

with scenarios

fn verdicts(case: Heron) -> List<Verdict> {
  case.lead.send(Server.notes.list(case.id)).map(note => note.verdict)
}

test "the notes tell the lead how well each finding is supported" {
  play(() => {
    case = heron.drafted()
    expect verdicts(case) == [:corroborated, :one_source, :corroborated, :unsupported]

    link = Link { card: case.long_days, finding: case.hours }
    case.lead.send(Server.notes.set_support(case.id, link, false))
    expect verdicts(case) == [:one_source, :one_source, :corroborated, :unsupported]
  })
}

test "moving a card to another source, or deleting it, changes what's well supported" {
  play(() => {
    case = heron.drafted()
    file = case.lead.send(Server.cases.get(case.id)).file
    april = file_edits.card(file, case.april)
    moved = CardDetails { ..april.details, source: file.sources[2].id }
    _ = case.lead.send(Server.authoring.edit_card(case.id, april.id, Edit.of(april.details, moved)))
    case.lead.send(Server.authoring.delete_card(case.id, case.seen_card(case.back_door)))
    expect verdicts(case) == [:corroborated, :corroborated, :one_source, :unsupported]
  })
}

test "a screen that's out of date can't overwrite, delete or note a card that has changed" {
  play(() => {
    case = heron.drafted()
    seen = case.seen_card(case.march)
    card = seen.value.card
    changed = CardDetails { ..card.details, title: "May payroll" }
    _ = case.lead.send(Server.authoring.edit_card(case.id, card.id, Edit.of(card.details, changed)))

    late = Edit.of(card.details, CardDetails { ..card.details, title: "June payroll" })
    expect case.lead.send(Server.authoring.edit_card(case.id, card.id, late)) fails e
      and e.code == "changed_elsewhere"
    expect case.lead.send(Server.authoring.delete_card(case.id, seen)) fails e
      and e.code == "changed_elsewhere"

    case.lead.send(Server.authoring.delete_card(case.id, case.seen_card(card.id)))
    expect case.note(case.exit, [card.id]) fails e and e.message == "That card isn't in this case."
  })
}

test "nobody else can read or change a draft" {
  play(() => {
    case = heron.drafted()
    for other in [joined("ann"), invited("max", :lead).0, signed_in("admin")] {
      expect other.send(Server.cases.get(case.id)) fails e and e.kind is :not_found
      expect other.send(Server.notes.list(case.id)) fails e and e.kind is :not_found
      expect other.send(Server.authoring.delete_draft(case.id, case.seen_draft())) fails e
        and e.kind is :not_found
    }
  })
}
