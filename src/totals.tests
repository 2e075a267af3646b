import tasks
import server/scenarios { TestClient }
import ../share/report { Link, Score }
import ./account { signed_in }
import ./heron
import ./main { play }
import ./people { id_of, invited }
import ./reports
import ./totals

with scenarios

fn totals_of(name: Str, reader: TestClient) -> Totals? {
  reader.send(Server.totals.list()).get(id_of(reader, name))
}

test "totals add up the closed cases, and only those that score judgment give a score" {
  play(() => {
    (first, ann) = heron.reported_on()
    second = heron.drafted_by(first.lead, "Egret Denim")
    second.add_to_class("ann")
    second.add_to_class("bo")
    second.open()
    ann.send(Server.reports.start(second.id))
    second.cite(ann, second.exit, [second.back_door, second.chained_exit])
    second.cite(ann, second.wages, [second.march])
    expect first.lead.send(Server.totals.list()).is_empty()

    first.close()
    expect totals_of("ann", first.lead) == Totals { cases: 1, credits: 1, possible: 2 }
    second.close()
    expect totals_of("ann", first.lead)
      == Totals { cases: 2, credits: 2, possible: 4, score: Score { earned: 1, best: 5 } }
    expect totals_of("bo", first.lead) == Totals { cases: 1, credits: 2, possible: 2 }
    expect ann.send(Server.totals.list()) fails e and e.kind is :forbidden
  })
}

test "a case counts for its lead and for staff who took part, and not for other staff" {
  play(() => {
    (case, _) = heron.reported_on()
    (starter, idler, stranger) =
      (invited("max", :lead).0, invited("ned", :lead).0, invited("oz", :lead).0)
    case.add_to_class("max")
    case.add_to_class("ned")
    starter.send(Server.reports.start(case.id))
    case.close()

    expect totals_of("max", case.lead) == Totals { cases: 1, credits: 0, possible: 2 }
    expect starter.send(Server.totals.list()) == case.lead.send(Server.totals.list())
    for outsider in [idler, stranger, signed_in("admin")] {
      expect outsider.send(Server.totals.list()).is_empty()
    }
  })
}

test "totals that are read as a case closes on a last citation have all of it or none" {
  play(() => {
    simulate(only: [], () => {
      case = heron.opened()
      ann = case.joined_and_started("ann")
      case.cite(ann, case.exit, [case.back_door])
      link = Link { card: case.chained_exit, finding: case.exit }
      read = tasks.map_index(3, i => {
        if i == 0 {
          _ = ann.post_call(Server.reports.set_cited(case.id, link, true))
        }

        if i == 1 { case.close() }
        totals_of("ann", case.lead)
      })

      is_cited = case.report_of(ann).citations.has(link)
      score = Score { earned: if is_cited { 2 } else { -1 }, best: 5 }
      expect read[1] == Totals { cases: 1, credits: Int(is_cited), possible: 2, score }
      expect read.all(totals => totals is none or totals == read[1])
    })
  })
}
