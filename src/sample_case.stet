// A finished case that a lead can load, to run as it is or to learn from. Five of its findings are
// well supported, three rest on one source, and two only sound likely.
import server/backend { Tx }
import ../share/briefing { Briefing }
import ../share/case_file {
  CardDetails, CaseFile, Evidence, FindingId, Heading, SourceDetails, SourceKind, Statement, Topic,
}
import ../share/report { Link }
import ./file_edits
import ./state { Explanation, Notes }

pub const introduction = Briefing {
  factory: "Silver Heron Garments",
  story: """
    Silver Heron sews shirts for three export brands, with 420 workers on two floors. It's October, the peak season, and you've arrived unannounced.

    The code of conduct allows at most 60 hours a week, with overtime paid at 150%. The minimum wage is 9,600 crowns a month, or 50 an hour, and the minimum age is 16. It forbids fines, abuse, locked exits, unprotected work with chemicals, and holding anyone's documents.
    """,
  scores_judgment: true,
}

pub fn file_and_notes(edit tx: Tx) -> (CaseFile, Notes) {
  claim if succeeds {
    file_edits.is_well_formed(result.0) and result.1.belong_to(result.0)
  }

  var file = CaseFile {}, notes = Notes {}
  var findings = List<FindingId>()
  for issue in Issue.all {
    invariant is_valid_so_far(file, notes, findings)

    id = file_edits.add_finding(edit file, edit tx, issue.topic, issue.statement)
    notes.explanations[id] = explanation(issue)
    findings.push(id)
  }

  for origin in Origin.all {
    invariant is_valid_so_far(file, notes, findings)

    source =
      file_edits.add_source(edit file, SourceDetails { name: origin.title, kind: origin.kind })
    for clue in clues(origin) {
      invariant is_valid_so_far(file, notes, findings)

      card = file_edits.add_card(edit file, CardDetails {
        source,
        title: clue.title,
        evidence: clue.evidence,
      })

      for issue in clue.supports {
        invariant is_valid_so_far(file, notes, findings)

        notes.supports.add(Link { card, finding: findings[Int(issue)] })
      }
    }
  }

  (file, notes)
}

spec fn is_valid_so_far(file: CaseFile, notes: Notes, findings: [FindingId]) -> Bool {
  file_edits.is_well_formed(file)
    and notes.belong_to(file)
    and every id in findings { file.finding(id) is not none }
}

table Issue     | topic: Topic   | statement: Statement {
  abuse         | :treatment     | "Supervisors verbally abuse workers"
  children      | :young_workers | "The factory employs children under 16"
  exit          | :safety        | "An emergency exit is kept locked during shifts"
  false_records | :management    | "The time sheets understate the hours worked"
  fines         | :pay           | "Workers are fined for mistakes"
  hours         | :hours         | "Operators work more than 60 hours a week"
  low_pay       | :pay           | "Basic pay is below the minimum wage"
  overtime      | :pay           | "Overtime is paid at the ordinary rate"
  passports     | :forced_labor  | "Management holds migrant workers' passports"
  solvent       | :safety        | "Solvent is used without protection"
}

table explanation(issue: Issue) -> Explanation {
  :abuse         => "Rina tells us twice, but she is still one witness. Interview others from line 4 before you write it up."
  :children      => "Looking young isn't evidence, and the helper's papers show that she is 19."
  :exit          => "We saw the padlock, and Tomas says that it's there every day. The drill record says nothing about that door."
  :false_records => "Identical times are a warning sign. The gate log and Rina each contradict them."
  :fines         => "Two months of payroll are one source. Nobody we spoke to mentioned fines, so ask."
  :hours         => "The guards and Rina have no reason to agree, and both put the week at over 70 hours."
  :low_pay       => "9,800 crowns is over the minimum. Finding it hard to live on is a different problem."
  :overtime      => "Divide the pay by the hours. The payroll and Tomas both come to 51 crowns, where 76.50 is due."
  :passports     => "The manager calls it safekeeping, but her own account confirms what Tomas says."
  :solvent       => "Both cards are our own walk. The clinic's log or a word with the cleaners would have settled it."
}

table Origin | title: Heading                | kind: SourceKind {
  payroll    | "Payroll and time sheets"     | :document
  gate       | "Security guards' gate log"   | :document
  rina       | "Rina, sewing operator"       | :interview
  tomas      | "Tomas, presser"              | :interview
  manager    | "Ms Okoro, personnel manager" | :interview
  walk       | "Walk through the floor"      | :observation
}

data Clue { title: Heading, evidence: Evidence, supports: List<Issue> }

fn Clue.new(title: Heading, evidence: Evidence, take supports: List<Issue> = []) -> Clue {
  Clue { title, evidence, supports }
}

fn clues(origin: Origin) -> List<Clue> {
  match origin {
    :payroll => [
      Clue(
        "August payroll",
        "The lowest basic wage is 9,800 crowns, or 51 an hour. Eleven operators have 150 taken off under “quality”.",
        [:fines],
      ),
      Clue(
        "September payroll",
        "Operator 0412 has 20 hours of overtime, and 1,020 crowns for them. A column headed “rework penalty” takes 200 from nine people.",
        [:overtime, :fines],
      ),
      Clue(
        "October time sheets",
        "All 260 sewing operators clock in at exactly 08:00 and out at exactly 17:00, Monday to Saturday, in one handwriting.",
        [:false_records],
      ),
    ]
    :gate => [
      Clue(
        "Week of 4 October",
        "Monday to Saturday: “Sewing lines in 07:50.” “Sewing lines out 21:10, buses called.”",
        [:hours, :false_records],
      ),
      Clue(
        "Sunday 10 October",
        "“Lines 2 to 5 in 08:00, out 16:00. Shipment.” The time sheets have no page for this day.",
        [:hours, :false_records],
      ),
      Clue(
        "Visitors",
        "A buyer's quality inspector signed in twice in September. The fire service last came in March.",
      ),
    ]
    :rina => [
      Clue(
        "Her week",
        "“Since August it's eight in the morning to nine at night, six days, with an hour to eat. We were told to say five o'clock if anyone asks.”",
        [:hours, :false_records],
      ),
      Clue(
        "Line 4",
        "“When we miss the target, the supervisor calls us donkeys over the loudspeaker.”",
        [:abuse],
      ),
      Clue(
        "Last Tuesday",
        "“He screamed at me until I cried, in front of everyone. I'd leave, but my pay barely covers the rent as it is.”",
        [:abuse],
      ),
    ]
    :tomas => [
      Clue(
        "Extra hours",
        "“An hour is 51 crowns, day or night. I keep my own notebook, and it's never been more.”",
        [:overtime],
      ),
      Clue(
        "Coming here",
        "“I came from abroad two years ago. They took my passport on the first day. I asked for it for my sister's wedding, and they said after the season.”",
        [:passports],
      ),
      Clue(
        "The back stairs",
        "“We all go round by the front. The back door is only opened at night, so that nobody walks off with shirts.”",
        [:exit],
      ),
    ]
    :manager => [
      Clue(
        "Hiring",
        "“We check everyone's age.” She shows the file of the youngest helper on line 2, whose birth certificate and school record both make her 19.",
      ),
      Clue(
        "The office safe",
        "“Our 38 foreign staff's passports are in here, for their own protection. Only the director has the key, and he's traveling.”",
        [:passports],
      ),
      Clue(
        "Fire drills",
        "“We drill twice a year.” Her record of the March drill says that the building was cleared in four minutes.",
      ),
    ]
    :walk => [
      Clue(
        "Second floor, 10:40",
        "The door to the back stairs, under a lit exit sign, has a chain and a padlock. About 180 people are at work on this floor.",
        [:exit],
      ),
      Clue(
        "Spot cleaning, 11:15",
        "Two women spray solvent on stains with bare hands and no masks. The room has no window, and the fan is unplugged.",
        [:solvent],
      ),
      Clue(
        "Line 2, 14:30",
        "A helper who looks very young is trimming threads. Beside her, a man dips a rag in an open jar of solvent, without gloves.",
        [:solvent],
      ),
    ]
  }
}
