// The sample case, Silver Heron Garments. Findings and cards go by their labels on the screen.
import calls { ExportCall }
import test_tabs { BrowserTab }
import server/scenarios { TestClient }
import ../share/case_file { CardId, CaseFile, FindingId }
import ../share/report { Link }
import ./account { joined, signed_in }
import ./cases
import ./classes
import ./people { id_of, invited }
import ./reports
import ./requests
import ./screen
import ./stages

// `file` is as the lead saw it when this was made.
pub data Sample { lead: TestClient, id: Text, file: CaseFile }

pub fn Sample.new(lead: TestClient, id: Str) -> Sample {
  Sample { lead, id, file: lead.send(Server.cases.get(id)).file }
}

// Has a new lead, Lea, load it. It's left as a draft, whose class is these new trainees.
pub fn drafted(class: [Str] = []) -> Sample {
  lead = invited("lea", :lead).0
  case = Sample(lead, lead.send(Server.cases.load_sample()))
  for name in class {
    _ = joined(name)
    case.add([name])
  }

  case
}

// The class joins in reverse, so that a list which should go by name can't do so by luck.
pub fn opened(class: [Str] = ["di", "cy", "bo", "ann"], scores_judgment: Bool = true) -> Sample {
  case = drafted(class)
  if not scores_judgment { requests.set_scoring(case.lead, case.id, false) }
  case.open()
  case
}

// ## What its lead does

pub fn Sample.open(self, deadline: Moment? = none) { @lead.send(Server.stages.open(@id, deadline)) }
pub fn Sample.close(self) { @lead.send(requests.closing(@lead, @id)) }
pub fn Sample.duplicate(self) -> Sample { Sample(@lead, @lead.send(Server.cases.duplicate(@id))) }

// Opens a copy of it to these people.
pub fn Sample.run_again(
  self,
  class: [Str],
  scores_judgment: Bool = true,
  deadline: Moment? = none,
) -> Sample {
  second = @duplicate()
  requests.set_scoring(@lead, second.id, scores_judgment)
  second.add(class)
  second.open(deadline: deadline)
  second
}

// The call that adds these people to the class, or removes them.
pub fn Sample.placing(self, names: [Str], are_in: Bool) -> ExportCall<()> {
  admin = signed_in("admin")
  Server.classes.set_members(@id, names.map(name => id_of(admin, name)), are_in)
}

pub fn Sample.add(self, names: [Str]) { @lead.send(@placing(names, true)) }
pub fn Sample.remove(self, names: [Str]) { @lead.send(@placing(names, false)) }

// A line for each person in the class, as in "ann working".
pub fn Sample.class(self) -> List<Text> {
  @lead.send(Server.reports.roster(@id)).map(it => "{it.name} {it.status.name}").sorted()
}

// ## Reports

pub fn Sample.finding(self, number: Int) -> FindingId { @file.findings[number - 1].id }

pub fn Sample.card(self, label: Str) -> CardId {
  source = @file.sources[Int(label[0] - 'A')].id
  @file.cards_from(source)[Int(label[1] - '1')].id
}

// Signs in someone who is already in the class, and has them start a report.
pub fn Sample.started_by(self, name: Str) -> TestClient {
  trainee = signed_in(name)
  trainee.send(Server.reports.start(@id))
  trainee
}

pub fn Sample.report(self, trainee: TestClient, number: Int, labels: [Str]) {
  finding = @finding(number)
  _ = trainee.send(Server.reports.set_chosen(@id, finding, true))
  for label in labels {
    trainee.send(Server.reports.set_cited(@id, Link { card: @card(label), finding }, true))
  }
}

pub fn Sample.follow_up(self, trainee: TestClient, number: Int, labels: [Str]) {
  @report(trainee, number, labels)
  trainee.send(Server.reports.set_stance(@id, @finding(number), :follow_up))
}

pub fn Sample.write(self, trainee: TestClient, number: Int, next_step: Str) {
  _ = trainee.send(requests.writing(trainee, @id, @finding(number), next_step))
}

pub fn Sample.report_the_five(self, trainee: TestClient) {
  @report(trainee, 1, ["B1", "C1"])
  @report(trainee, 3, ["A2", "D1"])
  @report(trainee, 5, ["D3", "F1"])
  @report(trainee, 8, ["D2", "E2"])
  @report(trainee, 10, ["A3", "B1"])
}

// The five that are sound, and the other five too.
pub fn Sample.report_everything(self, trainee: TestClient) {
  @report_the_five(trainee)
  @report(trainee, 2, ["C3"])
  @report(trainee, 4, ["A1", "A2"])
  @report(trainee, 6, ["F2"])
  @report(trainee, 7, ["F3"])
  @report(trainee, 9, ["C2"])
}

pub fn Sample.address(self) -> Text { "/cases/{@id}" }
pub fn Sample.tab_for(self, reader: TestClient) -> BrowserTab { reader.open_tab(@address()) }

// Ticks or unticks a finding in a card's menu, such as "A1: Cite for".
pub fn Sample.tick(self, tab: BrowserTab, menu: Str, number: Int) {
  screen.tick(tab, menu, "{number}. {@file.findings[number - 1].statement}")
}

fn Sample.labels(self, cards: [CardId]) -> Text {
  "ABCDEF".chars.list()
    .flat_map(letter => ["{letter}1", "{letter}2", "{letter}3"])
    .filter(label => cards.has(@card(label)))
    .join(" ")
}

// A line for each finding in their saved report, as in "4 Follow up: A1 A2 “Ask Rina.”".
pub fn Sample.saved_by(self, trainee: TestClient) -> List<Text> {
  report = (trainee.send(Server.reports.mine(@id)) else panic("they haven't started")).report
  var lines = List<Text>()
  for index, finding in @file.findings {
    if not report.findings.has(finding.id) { continue }
    (stance, step) = (report.stance_on(finding.id), report.next_step_for(finding.id).text)
    line = "{index + 1} {stance.label}: {@labels(report.cards_for(finding.id))}"
    lines.push(if step.is_empty() { line } else { "{line} “{step}”" })
  }

  lines
}

// Closes the case, and gives their credits and score, as in "1 of 5, 3 of 13".
pub fn Sample.marks_at_closing(self, trainee: TestClient) -> Text {
  @close()
  standing = trainee.send(Server.cases.list())[0].standing
  :marked(credits, possible, some(score)) = standing else panic("the sample scores judgment")
  "{credits} of {possible}, {score.earned} of {score.best}"
}
