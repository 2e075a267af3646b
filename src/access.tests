import calls { Edit, Seen }
import server/access_test { Customer }
import server/scenarios { TestClient, anonymous }
import server/two_worlds
import ../share/briefing { Briefing }
import ../share/case_file { CardDetails, CaseFile, Source, SourceDetails }
import ../share/report { Link }
import ./account { joined, signed_in }
import ./authoring { FindingDetails, WholeDraft }
import ./heron { Heron }
import ./main { play }
import ./reports
import ./people { invited }
import ./authoring
import ./cases
import ./classes
import ./debrief
import ./requests
import ./stages

// This fails if a user can see or change what's another's, or use what's only for staff. It finds
// each export by itself. Whatever the app is meant to share is listed here.
test "each route keeps users apart" with scenarios {
  set_time_limit(5m)
  access_test.run(play_with_an_open_case, set_up_users, [
    :shared("/_calls/account/join"),
    :shared("/_calls/reset/*"),

    // This only works on a closed case, so the next test has it.
    :untested("POST /_calls/debrief/one_report"),
  ])
}

test "a closed case's reports are kept from another case's class" with scenarios {
  set_time_limit(5m)
  access_test.run(play, set_up_graduates, [
    :untested("/_calls/* except /_calls/debrief/* /_calls/notes/list /_calls/reports/mine"),
  ])
}

// The test above lets a `:shared` route send anything. This one plays a scene twice, changing only
// a secret, and fails if any route then sends an outsider something different.
test "only staff can tell what a member's email address is" with scenarios {
  set_time_limit(5m)
  two_worlds.run(play, worlds => {
    (admin, (bo, _)) = (signed_in("admin"), invited("bo"))
    _ = worlds.secretly_either(
      owner: admin,
      outsiders: [bo, anonymous()],
      () => admin.post_call(Server.people.invite("Ann", "ann@example.com", :trainee)),
      () => admin.post_call(Server.people.invite("Ann", "amy@example.com", :trainee)),
    )
  })
}

// List what a lower role may use after `except`, so that a route that's added later is refused too.
const only_for_admins = """
  /_calls/people/* except /_calls/people/list /_calls/people/invite /_calls/people/withdraw
  /_calls/people/set_disabled
  """

// Both users report on this case.
fn play_with_an_open_case(scene: fn()) {
  play(() => {
    _ = heron.opened()
    scene()
  })
}

// This is called for each of two users, on one server.
fn set_up_users(name: Str) -> Customer {
  (signed_out, admin) = (joined("old-{name}"), signed_in("admin"))
  expect signed_out.post("/_calls/sign_out", "").status() == 204
  ((clerk, _), (leaver, leaver_id)) =
    (invited("clerk-{name}", :lead), invited("left-{name}", :lead))

  // The user writes a case and is then made a trainee, so only being its author gives her access.
  (user, user_id) = invited(name, :lead)
  revise(heron.drafted_by(user, "{name} Knitwear"))
  blank = WholeDraft {
    briefing: Briefing { factory: "{name} Denim", scores_judgment: true },
    file: CaseFile {},
    notes: [],
    class: [],
  }

  spare = user.send(Server.cases.create(blank.briefing))
  user.send(Server.authoring.delete_draft(spare, Seen.of(blank)))

  // She can't open one once she's a trainee, so this is left open for the calls that need that.
  user.send(Server.stages.open(heron.drafted_by(user, "{name} Shirts").id, none))
  admin.send(Server.people.set_role(user_id, :trainee))
  report_on_the_open_case(user, user_id)

  Customer {
    people: [user],
    staff: [copy admin, copy clerk],
    staff_only: [
      "/_calls/people/*", "/_calls/cases/create", "/_calls/cases/load_sample",
      "/_calls/cases/duplicate", "/_calls/totals/*",
    ],
    refused: [(signed_out, "/_calls/account/me"), (clerk, only_for_admins)],
    leavers: [(leaver, admin.new_call(Server.people.set_disabled(leaver_id, true)))],
  }
}

// Makes the calls that the test can't make up by itself, so that it can copy them.
fn revise(case: Heron) {
  (lead, id) = (case.lead, case.id)
  case.add_to_class("admin")
  (gate, clinic) = (SourceDetails { name: "Gate log" }, SourceDetails { name: "Clinic log" })
  source = lead.send(Server.authoring.add_source(id, gate))
  _ = lead.send(Server.authoring.edit_source(id, source, Edit.of(gate, clinic)))
  lead.send(Server.authoring.delete_source(id, Seen.of(Source { id: source, details: clinic })))

  briefing = lead.send(Server.cases.get(id)).briefing
  stricter = Edit.of(briefing, Briefing { ..briefing, citation_limit: 2 })
  _ = lead.send(Server.authoring.edit_briefing(id, stricter))

  card = copy lead.send(Server.cases.get(id)).file.cards[0]
  retitled = Edit.of(card.details, CardDetails { ..card.details, title: "May payroll" })
  _ = lead.send(Server.authoring.edit_card(id, card.id, retitled))

  late = FindingDetails { statement: "Wages are late" }
  finding = lead.send(Server.authoring.add_finding(id, late))
  _ = lead.send(Server.authoring.edit_finding(id, finding, Edit.of(late, FindingDetails {
    ..late,
    topic: :pay,
  })))

  lead.send(Server.authoring.delete_finding(id, case.seen_finding(finding)))
  lead.send(Server.authoring.delete_card(id, case.seen_card(case.first_aid)))
}

// Each user is the whole class of a case that has closed, so the other had no part in it.
fn set_up_graduates(name: Str) -> Customer {
  case = heron.drafted_by(invited("lead-{name}", :lead).0, "Heron Knitwear")
  case.open()
  user = case.joined_and_started(name)
  case.cite(user, case.hours, [case.march])
  case.close()
  marked = user.send(Server.debrief.reports(case.id))
  _ = user.send(Server.debrief.one_report(case.id, marked[0].author_id))
  Customer { people: [user] }
}

fn report_on_the_open_case(trainee: TestClient, trainee_id: Text) {
  lea = signed_in("lea")
  open = lea.send(Server.cases.list())
  lea.send(Server.classes.set_members(open[0].id, [trainee_id], true))
  case = trainee.send(Server.cases.get(open[0].id))
  link = Link { card: case.file.cards[0].id, finding: case.file.findings[0].id }
  trainee.send(Server.reports.start(case.id))
  _ = trainee.send(Server.reports.set_chosen(case.id, link.finding, true))
  trainee.send(Server.reports.set_cited(case.id, link, true))
  trainee.send(Server.reports.set_stance(case.id, link.finding, :follow_up))
  _ = trainee.send(requests.writing(trainee, case.id, link.finding, "Ask {trainee_id}."))
  dropped = trainee.send(Server.reports.set_chosen(case.id, link.finding, false))
  _ = trainee.send(Server.reports.undo_drop(case.id, link.finding, dropped))
}
