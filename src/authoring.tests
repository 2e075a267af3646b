import server/scenarios
import ../share/report { Link, Verdict }
import ./account { joined, signed_in }
import ./file_edits
import ./heron { Heron }
import ./main { play }
import ./people { invited }
import ./notes
import ./cases
import ./silver_heron { Sample }

with scenarios

fn verdicts(case: Heron) -> List<Verdict> {
  case.lead.send(Server.notes.list(case.id)).map(note => note.verdict)
}

test "the notes tell the lead how well each finding is supported" {
  play(() => {
    case = heron.drafted()
    expect verdicts(case) == [:corroborated, :one_source, :corroborated, :unsupported]

    link = Link { card: case.long_days, finding: case.hours }
    case.lead.send(Server.notes.set_support(case.id, link, false))
    expect verdicts(case) == [:one_source, :one_source, :corroborated, :unsupported]
  })
}

test "moving a card to another source, or deleting it, changes what's well supported" {
  play(() => {
    case = heron.drafted()
    file = case.lead.send(Server.cases.get(case.id)).file
    april = file_edits.card(file, case.april)
    moved = CardDetails { ..april.details, source: file.sources[2].id }
    _ = case.lead.send(Server.authoring.edit_card(case.id, april.id, Edit.of(april.details, moved)))
    case.lead.send(Server.authoring.delete_card(case.id, case.seen_card(case.back_door)))
    expect verdicts(case) == [:corroborated, :corroborated, :one_source, :unsupported]
  })
}

test "a screen that's out of date can't overwrite, delete or note a card that has changed" {
  play(() => {
    case = heron.drafted()
    seen = case.seen_card(case.march)
    card = seen.value.card
    changed = CardDetails { ..card.details, title: "May payroll" }
    _ = case.lead.send(Server.authoring.edit_card(case.id, card.id, Edit.of(card.details, changed)))

    late = Edit.of(card.details, CardDetails { ..card.details, title: "June payroll" })
    expect case.lead.send(Server.authoring.edit_card(case.id, card.id, late)) fails e
      and e.code == "changed_elsewhere"
    expect case.lead.send(Server.authoring.delete_card(case.id, seen)) fails e
      and e.code == "changed_elsewhere"

    case.lead.send(Server.authoring.delete_card(case.id, case.seen_card(card.id)))
    expect case.note(case.exit, [card.id]) fails e and e.message == "That card isn't in this case."
  })
}

test "nobody else can read or change a draft" {
  play(() => {
    case = heron.drafted()
    for other in [joined("ann"), invited("max", :lead).0, signed_in("admin")] {
      expect other.send(Server.cases.get(case.id)) fails e and e.kind is :not_found
      expect other.send(Server.notes.list(case.id)) fails e and e.kind is :not_found
      expect other.send(Server.authoring.delete_draft(case.id, case.seen_draft())) fails e
        and e.kind is :not_found
    }
  })
}

// ## The order of findings

test "a finding that's reworded moves, and keeps its explanation and its cards, even retitled ones" {
  play(() => {
    draft = silver_heron.drafted(class: ["ann"])
    (lea, fines, a1) =
      (draft.lead, draft.file.findings[3], file_edits.card(draft.file, draft.card("A1")))
    explanation = copy lea.send(Server.notes.list(draft.id))[3].explanation
    was = FindingDetails { topic: :pay, statement: "Workers are fined for mistakes", explanation }
    reworded = Edit.of(was, FindingDetails { ..was, statement: "Fines are taken" })
    _ = lea.send(Server.authoring.edit_finding(draft.id, fines.id, reworded))
    retitled = Edit.of(a1.details, CardDetails { ..a1.details, title: "July payroll" })
    _ = lea.send(Server.authoring.edit_card(draft.id, a1.id, retitled))

    case = Sample(lea, draft.id)
    expect case.file.findings[2..4].map(it => copy it.statement)
      == ["Fines are taken", "Overtime is paid at the ordinary rate"]
    note = lea.send(Server.notes.list(case.id))[2]
    expect note.explanation.starts_with("Two months of payroll") and note.explanation == explanation
    expect note.cards == [case.card("A1"), case.card("A2")]

    case.open()
    ann = case.started_by("ann")
    case.follow_up(ann, 3, ["A1"])
    expect case.marks_at_closing(ann) == "0 of 5, 1 of 13"
  })
}

test "a topic's findings go digits first, then A to Z in either case, and then other characters" {
  play(() => {
    case = silver_heron.drafted()
    added: List<Text> = [
      "Zero pay in March",
      "Émigré workers are paid less",
      "fines are taken",
      "“Bonus” is withheld",
      "12 workers are unpaid",
    ]

    for statement in added {
      _ = case.lead.send(Server.authoring.add_finding(case.id, FindingDetails {
        topic: :pay,
        statement,
      }))
    }

    findings = Sample(case.lead, case.id).file.findings
    expect findings[1..9].map(it => Text(it.statement.cut(' ').0))
      == ["12", "Basic", "fines", "Overtime", "Workers", "Zero", "Émigré", "“Bonus”"]
  })
}
