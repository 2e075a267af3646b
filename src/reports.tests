import tasks
import server/scenarios { kill }
import ./account { signed_in }
import ./heron
import ./main { play }
import ./people { invited }
import ./requests
import ./stages

with scenarios

test "citing a card chooses its finding, and dropping the finding drops its cards" {
  play(() => {
    case = heron.opened()
    ann = case.joined_and_started("ann")
    case.cite(ann, case.hours, [case.march, case.long_days])
    case.cite(ann, case.exit, [case.march])
    _ = ann.send(Server.reports.set_chosen(case.id, case.hours, false))
    _ = ann.send(Server.reports.set_chosen(case.id, case.wages, true))
    ann.send(Server.reports.start(case.id))

    report = case.report_of(ann)
    expect report.findings == Set.of([case.exit, case.wages])
    expect report.citations == Set.of([Link { card: case.march, finding: case.exit }])
  })
}

test "two devices that race to cite six cards get just the three that are allowed" {
  play(() => {
    simulate(only: [], () => {
      case = heron.opened()
      devices = [case.joined_and_started("ann"), signed_in("ann")]
      cards = [
        case.march,
        case.april,
        case.long_days,
        case.back_door,
        case.chained_exit,
        case.first_aid,
      ]
      replies = tasks.map_index(cards.size, i => {
        devices[i % 2].post_call(
          Server.reports.set_cited(case.id, Link { card: cards[i], finding: case.hours }, true)
        )
      })

      expect replies.count(reply => reply.contains("at most 3 cards")) == 3
      expect case.report_of(devices[0]).citations.size == 3
    })
  })
}

test "when a drop races a switch and a next step, nothing of the finding is left" {
  play(() => {
    simulate(only: [], () => {
      case = heron.opened()
      devices = [case.joined_and_started("ann"), signed_in("ann"), signed_in("ann")]
      case.cite(devices[0], case.wages, [case.march])
      writing = requests.writing(devices[0], case.id, case.wages, "Ask Amina.")
      replies = tasks.map_index(3, i => match i {
        0 => devices[i].post_call(Server.reports.set_stance(case.id, case.wages, :follow_up))
        1 => devices[i].post_call(writing)
        else => devices[i].post_call(Server.reports.set_chosen(case.id, case.wages, false))
      })

      // The drop hands its Undo just what was accepted before it.
      expect case.report_of(devices[0]) == Report {}
      for i, undone in ["follow_up", "Ask Amina."] {
        expect replies[i].status() == if replies[2].contains(undone) { 200 } else { 400 }
      }
    })
  })
}

test "a report can't name a card or a finding that the case doesn't have" {
  play(() => {
    case = heron.opened()
    ann = case.joined_and_started("ann")
    expect case.cite(ann, case.hours, [case_file.CardId(99)]) fails e and e.kind is :not_found
    expect case.cite(ann, FindingId(99), [case.march]) fails e and e.kind is :not_found
    expect ann.send(Server.reports.set_chosen(case.id, FindingId(99), true)) fails e
      and e.kind is :not_found
  })
}

test "a report is locked while it's handed in, and for good once the case closes" {
  play(() => {
    case = heron.opened()
    (ann, bo) = (case.joined_and_started("ann"), case.classmate("bo"))
    ann.send(Server.reports.set_handed_in(case.id, true))
    expect case.cite(ann, case.hours, [case.march]) fails e and e.message.contains("Take it back")
    ann.send(Server.reports.set_handed_in(case.id, false))
    case.cite(ann, case.hours, [case.march])

    case.close()
    expect case.cite(ann, case.hours, [case.long_days]) fails e and e.message.contains("has closed")
    expect ann.send(Server.reports.set_chosen(case.id, case.hours, false)) fails e
      and e.message.contains("has closed")
    expect ann.send(Server.reports.set_handed_in(case.id, true)) fails e
      and e.message.contains("has closed")
    expect bo.send(Server.reports.start(case.id)) fails e and e.message.contains("has closed")
  })
}

test "a lead can report on someone else's case, but not on her own" {
  play(() => {
    (case, (max, _)) = (heron.opened(), invited("max", :lead))
    case.add_to_class("max")
    expect case.lead.send(Server.reports.start(case.id)) fails e and e.kind is :forbidden
    expect case.cite(max, case.hours, [case.march]) fails e
      and e.message == "Start your report first."
    max.send(Server.reports.start(case.id))
    case.cite(max, case.hours, [case.march])
  })
}

test "once someone has started, the case can't go back to being a draft" {
  play(() => {
    case = heron.opened()
    _ = case.joined_and_started("ann")
    expect case.lead.send(Server.stages.return_to_draft(case.id)) fails e
      and e.message.starts_with("Someone has started")
  })
}

test "the lead sees who has started and handed in, and a trainee doesn't" {
  play(() => {
    case = heron.opened()
    (ann, bo) = (case.joined_and_started("ann"), case.joined_and_started("bo"))
    bo.send(Server.reports.set_handed_in(case.id, true))
    listed = case.lead.send(Server.reports.roster(case.id))
    expect listed.map(it => "{it.name} {it.status.name}").sorted()
      == ["ann working", "bo handed_in"]
    expect ann.send(Server.reports.roster(case.id)).is_empty()
  })
}

test "a report outlasts a restart" {
  play(() => {
    case = heron.opened()
    ann = case.joined_and_started("ann")
    case.cite(ann, case.hours, [case.march, case.long_days])
    kill()
    scenarios.start([])
    expect case.report_of(ann).cards_for(case.hours) == [case.march, case.long_days]
  })
}
