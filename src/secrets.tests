// Each test plays a scene twice, changing only a secret. It fails if any query or mutation then
// sends an outsider something different, even a count or a refusal.
import calls { Edit }
import server/scenarios { Reply, TestClient }
import server/two_worlds
import ../share/briefing { Briefing }
import ../share/case_file { CardDetails, SourceDetails }
import ../share/report { Dropped, Link }
import ./account { joined, signed_in }
import ./authoring { FindingDetails }
import ./cases
import ./classes
import ./debrief
import ./heron { Heron }
import ./main { play }
import ./notes
import ./people { invited }
import ./reports
import ./requests
import ./silver_heron
import ./stages

with scenarios

// Makes one finding well supported and another not, and rewrites an explanation.
fn change_notes(case: Heron) -> Reply {
  case.note(case.wages, [case.long_days])
  was = FindingDetails {
    topic: :pay,
    statement: "Wages are too low",
    explanation: "Lea's view on pay.",
  }

  rewritten = Edit.of(was, FindingDetails { ..was, explanation: "Amina confirms the payroll." })
  _ = case.lead.send(Server.authoring.edit_finding(case.id, case.wages, rewritten))
  link = Link { card: case.back_door, finding: case.exit }
  case.lead.post_call(Server.notes.set_support(case.id, link, false))
}

// Chooses a finding with no cards, cites enough to earn a credit for another, and follows up a
// third.
fn fill_in_report(case: Heron, trainee: TestClient) -> Reply {
  case.cite(trainee, case.hours, [case.march, case.long_days])
  case.follow_up(trainee, case.wages, [case.april])
  case.write(trainee, case.wages, "Ask Amina.")
  trainee.post_call(Server.reports.set_chosen(case.id, case.children, true))
}

// Sends the calls that change a report, for which the tests can't always make up arguments.
fn try_following_up(case: Heron, outsider: TestClient) {
  dropped = Dropped { cards: [case.march], stance: :follow_up, next_step: "Ask Amina." }
  _ = outsider.post_call(Server.reports.undo_drop(case.id, case.wages, dropped))
  _ = outsider.post_call(Server.reports.set_stance(case.id, case.wages, :report))
  _ = outsider.post_call(Server.reports.set_chosen(case.id, case.wages, false))
}

test "while a case is open, nobody but its lead can tell what her notes say" {
  set_time_limit(20m)
  two_worlds.run(play, worlds => {
    case = heron.drafted()
    (ann, admin) = (case.classmate("ann"), signed_in("admin"))
    _ = worlds.secretly(owner: case.lead, outsiders: [ann, admin], () => change_notes(case))

    case.open()
    ann.send(Server.reports.start(case.id))
    case.follow_up(ann, case.wages, [case.march, case.long_days])
    case.write(ann, case.wages, "Ask Amina.")
    for outsider in [ann, admin] {
      _ = case.try_every_edit(outsider)
      _ = outsider.post_call(Server.stages.return_to_draft(case.id))
    }
  })
}

test "while a case is open, nobody but its author can tell what a report says" {
  set_time_limit(20m)
  two_worlds.run(play, worlds => {
    case = heron.opened()
    (ann, bo, admin) =
      (case.joined_and_started("ann"), case.joined_and_started("bo"), signed_in("admin"))
    _ = worlds.secretly(
      owner: ann,
      outsiders: [bo, case.lead, admin],
      () => fill_in_report(case, ann),
    )

    case.cite(bo, case.hours, [case.march])
    ann_id = case.lead.send(Server.reports.roster(case.id)).filter(it => it.name == "ann")[0].id
    for outsider in [bo, case.lead, admin] {
      _ = outsider.post_call(Server.debrief.one_report(case.id, ann_id))
      _ = outsider.post_call(Server.stages.return_to_draft(case.id))
      _ = outsider.post_call(Server.stages.close(case.id, []))
      _ = case.try_every_edit(outsider)
    }
  })
}

test "nobody but its lead can tell what a draft says, or that there's another" {
  set_time_limit(20m)
  two_worlds.run(play, worlds => {
    case = heron.drafted()
    (ann, admin) = (case.classmate("ann"), signed_in("admin"))
    (lead, shown) = (case.lead, case.lead.send(Server.cases.get(case.id)))
    _ = worlds.secretly(owner: lead, outsiders: [ann, admin], () => {
      renamed = Edit.of(shown.briefing, Briefing { factory: "Egret", citation_limit: 5 })
      _ = lead.send(Server.authoring.edit_briefing(case.id, renamed))
      source = lead.send(Server.authoring.add_source(case.id, SourceDetails { name: "Gate log" }))
      details = CardDetails { source, title: "Late exits", evidence: "Out at nine." }
      _ = lead.send(Server.authoring.add_card(case.id, details))
      _ = lead.send(Server.authoring.add_finding(case.id, FindingDetails {
        statement: "Wages are late",
      }))

      _ = change_notes(case)
      lead.post_call(Server.cases.duplicate(case.id))
    })

    for outsider in [ann, admin] {
      _ = case.try_every_edit_of(shown, outsider)
      try_following_up(case, outsider)
    }
  })
}

test "someone who had no part in a closed case can't tell what its notes or reports say" {
  set_time_limit(20m)
  two_worlds.run(play, worlds => {
    case = heron.drafted()
    (di, admin, (ann, ann_id)) = (case.classmate("di"), signed_in("admin"), invited("ann"))
    case.add_to_class("ann")
    _ = worlds.secretly_either(
      owner: case.lead,
      outsiders: [di, admin],
      () => {
        _ = change_notes(case)
        case.open()
        ann.send(Server.reports.start(case.id))
        fill_in_report(case, ann)
      },
      () => {
        case.open()
        ann.post_call(Server.reports.start(case.id))
      },
    )

    case.close()
    for outsider in [di, admin] {
      _ = outsider.post_call(Server.debrief.one_report(case.id, ann_id))
      _ = outsider.post_call(Server.reports.set_handed_in(case.id, true))
      try_following_up(case, outsider)
      _ = outsider.post_call(Server.stages.move_deadline(case.id, Edit.of(none, none)))
      _ = outsider.post_call(Server.stages.return_to_draft(case.id))
      _ = case.try_every_edit(outsider)
    }
  })
}

test "nobody outside its class can tell that a case has opened, been reported on or closed" {
  set_time_limit(20m)
  closes = each(false, true)
  two_worlds.run(play, worlds => {
    case = heron.drafted()
    (ann, zed, shown) =
      (case.classmate("ann"), joined("zed"), case.lead.send(Server.cases.get(case.id)))
    _ = worlds.secretly(owner: case.lead, outsiders: [zed], () => {
      case.open()
      ann.send(Server.reports.start(case.id))
      _ = fill_in_report(case, ann)
      if closes { case.close() }
      case.lead.post_call(Server.cases.duplicate(case.id))
    })

    _ = case.try_every_edit_of(shown, zed)
  })
}

test "neither another lead nor an admin can tell who took part in a closed case, or how they did" {
  set_time_limit(20m)
  two_worlds.run(play, worlds => {
    case = heron.opened()
    (ann, max, admin) = (case.classmate("ann"), invited("max", :lead).0, signed_in("admin"))
    _ = worlds.secretly_either(
      owner: case.lead,
      outsiders: [max, admin],
      () => {
        ann.send(Server.reports.start(case.id))
        _ = fill_in_report(case, ann)
        case.lead.post_call(requests.closing(case.lead, case.id))
      },
      () => case.lead.post_call(requests.closing(case.lead, case.id)),
    )
  })
}

test "a trainee can't tell who else is in their class" {
  set_time_limit(20m)
  two_worlds.run(play, worlds => {
    case = heron.opened()
    (ann, (_, bo_id)) = (case.joined_and_started("ann"), invited("bo"))
    adding = Server.classes.set_members(case.id, [bo_id], true)
    _ = worlds.secretly(owner: case.lead, outsiders: [ann], () => case.lead.post_call(adding))
    _ = case.try_every_edit(ann)
  })
}

test "a trainee can't tell whether a classmate has started or handed in" {
  set_time_limit(20m)
  hands_in = each(false, true)
  two_worlds.run(play, worlds => {
    case = silver_heron.opened(class: ["ann", "bo"])
    (ann, bo) = (case.started_by("ann"), signed_in("bo"))
    case.report(ann, 1, ["B1"])
    _ = worlds.secretly(owner: bo, outsiders: [ann], () => {
      started = bo.post_call(Server.reports.start(case.id))
      if hands_in { bo.post_call(Server.reports.set_handed_in(case.id, true)) } else { started }
    })

    case.follow_up(ann, 4, ["A1"])
    case.write(ann, 4, "Ask Rina.")
    dropped = ann.send(Server.reports.set_chosen(case.id, case.finding(4), false))
    _ = ann.send(Server.reports.undo_drop(case.id, case.finding(4), dropped))
    expect requests.set_scoring(ann, case.id, false) fails e and e.kind is :forbidden
  })
}

test "even after closing, nobody else can tell what a next step says if it isn't on a follow-up" {
  set_time_limit(20m)
  two_worlds.run(play, worlds => {
    case = heron.opened()
    (ann, bo) = (case.joined_and_started("ann"), case.joined_and_started("bo"))
    case.cite(ann, case.wages, [case.march])
    writing = requests.writing(ann, case.id, case.wages, "Ask Amina.")
    _ = worlds.secretly(owner: ann, outsiders: [bo, case.lead], () => ann.post_call(writing))
    try_following_up(case, bo)
    bo.send(Server.reports.set_handed_in(case.id, true))
    _ = case.try_every_edit(bo)
    case.close()
  })
}
