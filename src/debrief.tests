import calls { ExportCall }
import tasks
import server/scenarios { kill, start }
import ../share/report { Link }
import ./account { signed_in }
import ./heron { Heron }
import ./main { play }
import ./notes
import ./people { invited }
import ./reports
import ./requests

with scenarios

fn summary(marked: MarkedReport) -> Text {
  verdicts = marked.marks.chosen.map(mark => Text(mark.verdict.name))
  "{marked.author}: {verdicts.join(" ")}, overlooked {marked.marks.overlooked.size}"
}

test "closing marks every report, and shows them to the lead and the class, even after a restart" {
  play(() => {
    (case, ann) = heron.reported_on()
    case.close()
    kill()
    start([])
    for reader in [case.lead, ann] {
      expect reader.send(Server.debrief.reports(case.id)).map(summary).sorted() == [
        "ann: corroborated one_source unsupported, overlooked 1",
        "bo: corroborated corroborated, overlooked 0",
        "cy: one_source, overlooked 1",
      ]
      expect reader.send(Server.notes.list(case.id))[0].explanation == "Lea's view on hours."
    }
  })
}

fn anns_report(case: Heron) -> ExportCall<MarkedReport> {
  roster = case.lead.send(Server.reports.roster(case.id))
  Server.debrief.one_report(case.id, roster.filter(it => it.name == "ann")[0].id)
}

test "before closing nobody gets any marks, and only the lead gets the notes" {
  play(() => {
    (case, ann) = heron.reported_on()
    expect case.lead.send(Server.debrief.reports(case.id)).is_empty()
    expect case.lead.send(anns_report(case)) fails e and e.kind is :not_found
    (max, _) = invited("max", :lead)
    case.add_to_class("max")
    for other in [ann, signed_in("bo"), max, signed_in("admin")] {
      expect other.send(Server.debrief.reports(case.id)).is_empty()
      expect other.send(anns_report(case)) fails e and e.kind is :not_found
      expect other.send(Server.notes.list(case.id)).is_empty()
    }
  })
}

test "after closing, someone who had no part in the case still gets neither" {
  play(() => {
    (case, _) = heron.reported_on()
    (reading, di, (max, _)) = (anns_report(case), case.classmate("di"), invited("max", :lead))
    case.add_to_class("max")
    case.close()
    expect signed_in("bo").send(reading).author == "ann"
    for other in [di, max, signed_in("admin")] {
      expect other.send(Server.debrief.reports(case.id)).is_empty()
      expect other.send(reading) fails e and e.kind is :not_found
      expect other.send(Server.notes.list(case.id)).is_empty()
    }
  })
}

test "when the lead closes as trainees cite, just the citations that were accepted earn credit" {
  play(() => {
    simulate(only: [], () => {
      case = heron.opened()
      names = ["ann", "bo", "cy"]
      trainees = names.map(name => case.joined_and_started(name))
      for trainee in trainees { case.cite(trainee, case.hours, [case.march]) }

      second_source = Link { card: case.long_days, finding: case.hours }
      closing = requests.closing(case.lead, case.id)
      replies = tasks.map_index(4, i => {
        if i == 3 { return case.lead.post_call(closing) }
        trainees[i].post_call(Server.reports.set_cited(case.id, second_source, true))
      })

      marked = case.lead.send(Server.debrief.reports(case.id)).sorted_by(it => Text(it.author))
      expect marked.size == 3
      for i, report in marked {
        expect (report.marks.credits() == 1) == (replies[i].status() == 200)
      }
    })
  })
}

test "a crash or a failing disk during closing loses no report" {
  play(() => {
    (case, ann) = heron.reported_on()
    closing = requests.closing(case.lead, case.id)
    same_call = case.lead.with_header("idempotency-key", "closing")
    _ = simulate(() => same_call.post_call(closing))
    same_call.send(closing)
    expect ann.send(Server.debrief.reports(case.id)).map(it => it.marks.credits()).sorted()
      == [0, 1, 2]
  })
}
