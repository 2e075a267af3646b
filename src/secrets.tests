// Each test plays a scene twice, changing only a secret. It fails if any query or mutation then
// sends an outsider something different, even a count or a refusal.
import server/scenarios
import server/two_worlds
import ../share/report { Link }
import ./account { joined, signed_in }
import ./heron
import ./main { play }
import ./notes
import ./reports
import ./stages

with scenarios

test "while a case is open, nobody but its lead can tell what her notes say" {
  set_time_limit(10m)
  two_worlds.run(play, worlds => {
    (case, ann, admin) = (heron.drafted(), joined("ann"), signed_in("admin"))
    link = Link { card: case.long_days, finding: case.wages }
    _ = worlds.secretly(owner: case.lead, outsiders: [ann, admin], () => {
      case.lead.post_call(Server.notes.set_support(case.id, link, true))
    })

    case.open()
    ann.send(Server.reports.start(case.id))
    case.cite(ann, case.wages, [case.march, case.long_days])
    for outsider in [ann, admin] {
      _ = case.try_every_edit(outsider)
      _ = outsider.post_call(Server.stages.return_to_draft(case.id))
    }
  })
}

test "while a case is open, nobody but its author can tell what a report says" {
  set_time_limit(10m)
  two_worlds.run(play, worlds => {
    case = heron.opened()
    (ann, bo) = (case.started_by("ann"), case.started_by("bo"))
    link = Link { card: case.march, finding: case.hours }
    _ = worlds.secretly(owner: ann, outsiders: [bo, case.lead], () => {
      ann.post_call(Server.reports.set_cited(case.id, link, true))
    })

    case.cite(bo, case.hours, [case.march])
    for outsider in [bo, case.lead] { _ = case.try_every_edit(outsider) }
  })
}
