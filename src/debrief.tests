import server/scenarios { kill, start }
import ./account { joined, signed_in }
import ./heron
import ./main { play }
import ./notes
import ./people { invited }

with scenarios

fn summary(marked: MarkedReport) -> Text {
  verdicts = marked.marks.chosen.map(mark => Text(mark.verdict.name))
  "{marked.author}: {verdicts.join(" ")}, overlooked {marked.marks.overlooked.size}"
}

test "closing marks every report, and shows them to the lead and the class, even after a restart" {
  play(() => {
    (case, ann) = heron.reported_on()
    case.close()
    kill()
    start([])
    for reader in [case.lead, ann] {
      expect reader.send(Server.debrief.reports(case.id)).map(summary).sorted() == [
        "ann: corroborated one_source unsupported, overlooked 1",
        "bo: corroborated corroborated, overlooked 0",
        "cy: one_source, overlooked 1",
      ]
      expect reader.send(Server.notes.list(case.id))[0].explanation == "Lea's view on hours."
    }
  })
}

test "before closing nobody gets any marks, and only the lead gets the notes" {
  play(() => {
    (case, ann) = heron.reported_on()
    expect case.lead.send(Server.debrief.reports(case.id)).is_empty()
    for other in [ann, invited("max", :lead).0, signed_in("admin")] {
      expect other.send(Server.debrief.reports(case.id)).is_empty()
      expect other.send(Server.notes.list(case.id)).is_empty()
    }
  })
}

test "after closing, someone who had no part in the case still gets neither" {
  play(() => {
    (case, _) = heron.reported_on()
    case.close()
    for other in [joined("di"), invited("max", :lead).0, signed_in("admin")] {
      expect other.send(Server.debrief.reports(case.id)).is_empty()
      expect other.send(Server.notes.list(case.id)).is_empty()
    }
  })
}
