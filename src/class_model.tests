// Runs generated changes to a class, a case's stage and its lead's role through the server and
// through a plain model, which is written from NOTES.md and shares no code with it.
import calls { ExportCall }
import server/scenarios { TestClient, kill, start }
import ../share/stage { Stage }
import ./account { joined, signed_in }
import ./cases
import ./main { play }
import ./notes
import ./people { id_of }
import ./reports
import ./requests
import ./silver_heron { Sample }
import ./stages

type Person = ann | bo | admin

type Step =
  | add(Person, Person)
  | remove(Person, Person)
  | start(Person)
  | open
  | return_to_draft
  | close
  | set_lead(Bool)
  | crash

type Steps = List<Step> where it.size <= 14

data Model {
  stage: Stage = :draft,
  is_lead: Bool = true,
  class: List<Person> = [],
  started: List<Person> = [],
}

fn is_accepted(client: TestClient, call: ExportCall<()>, is_allowed: Bool) -> Bool {
  status = client.post_call(call).status()
  expect if is_allowed { status == 200 } else { status is 400 | 403 | 404 }
  is_allowed
}

fn Model.take_step(edit self, case: Sample, clients: [TestClient], step: Step) {
  may_choose = @is_lead and @stage is not :closed
  match step {
    :add(one, other) => if is_accepted(
      case.lead,
      case.placing([one.name, other.name], true),
      may_choose,
    ) {
      @class.extend([one, other])
    }
    :remove(one, other) => {
      is_allowed = may_choose and not @started.has(one) and not @started.has(other)
      if is_accepted(case.lead, case.placing([one.name, other.name], false), is_allowed) {
        @class.retain(it => it != one and it != other)
      }
    }
    :start(who) => {
      is_allowed = @stage is :open and @class.has(who)
      if is_accepted(clients[Int(who)], Server.reports.start(case.id), is_allowed) {
        @started.push(who)
      }
    }
    :open => if is_accepted(
      case.lead,
      Server.stages.open(case.id, none),
      @stage is :draft and @is_lead,
    ) {
      @stage = :open
    }
    :return_to_draft => {
      is_allowed = @stage is :open and @started.is_empty()
      if is_accepted(case.lead, Server.stages.return_to_draft(case.id), is_allowed) {
        @stage = :draft
      }
    }
    :close => if is_accepted(case.lead, requests.closing(case.lead, case.id), @stage is :open) {
      @stage = :closed
    }
    :set_lead(is_lead) => {
      admin = clients[Int(Person.admin)]
      admin.send(
        Server.people.set_role(id_of(admin, "lea"), if is_lead { :lead } else { :trainee })
      )
      @is_lead = is_lead
    }
    :crash => {
      kill()
      start([])
    }
  }
}

fn Model.expect_view(self, case: Sample, who: Person, client: TestClient) {
  sees = @stage is not :draft and (who is :admin or @class.has(who))
  expect client.post_call(Server.cases.get(case.id)).status() == if sees { 200 } else { 404 }
  expect client.send(Server.cases.list()).is_empty()
    == not (sees and (@stage is :open or @started.has(who)))
  if not sees { return }

  expect client.send(Server.notes.list(case.id)).is_empty()
    == not (@stage is :closed and @started.has(who))
  could_close = who is :admin and @stage is :open and not @started.has(who)
  expect client.send(Server.reports.roster(case.id)).size
    == if could_close { Set.of(@class).size } else { 0 }
}

test "the server keeps a case to just the class that a plain model does" (
  steps: Steps,
  begins_open: Bool,
) with scenarios {
  set_time_limit(5m)
  play(() => {
    (case, clients) = (silver_heron.drafted(), [joined("ann"), joined("bo"), signed_in("admin")])
    var model = Model {}
    opening: List<Step> = if begins_open { [:add(:ann, :bo), :open] } else { [] }
    for step in opening + steps {
      model.take_step(case, clients, step)
      for who in Person.all { model.expect_view(case, who, clients[Int(who)]) }
      expect case.class().map(line => line.lower_ascii()).sorted()
        == Person.all
          .filter(who => model.class.has(who))
          .map(who => {
            "{who.name} {if model.started.has(who) { "working" } else { "not_started" }}"
          })
          .sorted()
    }
  })
}
