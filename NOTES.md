# Notes

## Open questions
- Should tied reports go by name in the same way in every ranking? Today a ranking by score is alphabetical
  (ann, Zed), and any other order puts capitals first (Zed, ann). The tidying was to change no behavior, so
  both stay. To have the first everywhere, see `ranking` in site/src/class_results.stet.

## Rules that always hold
Marks
- A finding is corroborated only if the cards cited for it that support it come from at least two
  different sources. It rests on one source if they all come from one, however many there are, and it's
  unsupported if there are none.
- Each finding that's reported and corroborated earns one credit. Nothing else earns any, not even a
  corroborated follow-up, and nothing costs any.
- A finding that a report leaves out is overlooked if the whole file corroborates it. It's a missed
  follow-up if the whole file has just one source for it.
- "Score judgment" turns on follow-ups, next steps, scores and missed follow-ups. A case without it has
  none of them, and adds nothing to anyone's total score, nor to the best that it's out of.
- Reporting a finding gets +2 points if it's corroborated, −1 if it rests on one source and −2 if it's
  unsupported. Following it up gets +1, +1 and −1, and leaving it out gets 0. The score is the sum, so
  reporting a finding without corroborating it always scores less than either of the others.
- The best possible score is 2 for each finding that the whole file corroborates, and 1 for each where it
  has just one source. No report scores more, and some report scores that.
- A person's totals are exactly the sums of their marks on the closed cases that they started, and that
  the reader led or took part in. Each case counts once. Handing in isn't needed, and being in the class
  isn't enough.

Secrets
- Until a case is closed, only its lead sees her notes, only its author sees a report, and nobody sees
  how one would be marked. Afterward the notes, the reports and their authors' names are for the lead and
  those who took part, and nobody else. Even they are sent another's next step only if it's on a follow-up.
- Only its lead can see a draft. Any other case is also for its class and the admins, and to everyone
  else it's the same as a case that doesn't exist.
- Only its lead, and an admin who could close the case, see who is in a class and who has started or
  handed in.

Cases
- Only a lead auditor or an admin can start a case, and only whoever started it can change it. While she's
  a trainee, she can't open a case or change its class. She keeps the rest, so that she can finish one.
- A case only opens with random ids for its findings, and with one finding or more that could earn credit.
- The briefing, the "Score judgment" setting, the evidence and the notes can't change once a case is open,
  and it goes back to being a draft only if nobody has started. So everyone is marked against the same file.
- A case is closed by its lead, by an admin who isn't taking part in it, or by its deadline. Once its
  deadline has passed, it can only close. A closed case never changes, opens again or is deleted.
- Every case has its file and notes, and the notes name only the file's own cards and findings.
- No two sources in a case have the same name, nor two findings the same words. README.md says which
  count as the same.

Classes
- A new case, the sample and a copy begin with an empty class. Only its lead changes that, on a draft or
  on an open case until its deadline, and she isn't in it herself.
- Only someone in the class can start, and then they have a report and can't be removed. In a case that
  was saved before there were classes, the class is those who have started.

Reports
- Only its author can change a report, and only while the case is open and its deadline hasn't passed.
  Nobody reports on their own case.
- A report cites only the case's own cards, for findings that it has chosen, within the case's limit.
- Only a chosen finding can be a follow-up or have a next step, which is up to 300 characters and is
  never marked.
- Dropping a finding drops its cards, its follow-up and its next step, and pressing Undo never loses
  them. They all come back, even a next step that wasn't saved, or else none does and Undo can be pressed
  again while the case is open.

A bad connection
- Changes made on one screen take effect in the order that they were made, whatever the network does.
- A report is never handed in, nor a case opened, without a change that was made on that screen and was
  still being saved when the button was pressed.

## Other rules
People
- Lead auditors can invite, disable and enable trainees. Someone who is disabled keeps their cases, reports
  and totals, and their report is still marked.
- With nothing to add up, the People screen shows 0 for Cases, and a dash for Credits and Score. Those two
  sort by the share earned, with the dashes last in both directions. The search doesn't look in the totals.

Writing a case
- Each sheet, interview or walk that the lead names is one source, so two interviews are two. If she
  thinks that two things aren't independent, she files them under one.
- A case holds up to 20 sources, 100 cards and 30 findings, and a lead can keep any number of cases. She
  chooses how many cards a finding may cite, from 2 to 12, and that starts at 4.
- Cards are shown in the order that they were written, and the editor warns that this can hint at the notes.
  Findings go by topic and then by their words. Digits and straight quotation marks come before A, and
  other alphabets after Z.
- A source can't be deleted while it has cards. Deleting a card or a finding takes it out of the notes.
  Deleting one of those, or a draft, is refused once if what would go with it has changed on another screen.
- Escape asks before it closes a form that has been typed in.
- An explanation or a next step that's being typed isn't stored on the device, since it's secret. So a
  reload loses it until it's saved, as a line by the explanation's field says.
- A copy of a case has its file, notes and "Score judgment" setting, and no reports.
- A case that an earlier version saved may differ in three ways. "Score judgment" is off. Its findings' ids
  count up, until it's next opened. Two names that differ only by an unusual space or an invisible
  character stay until its lead renames one, and don't stop it from opening.

Running a case
- A class is chosen from everyone else who has an account or an invitation, even leads, admins and those
  who are disabled. A withdrawn invitation leaves it, and inviting that address again doesn't put it back.
  Going back to a draft keeps the class.
- Each tick in the class's list is saved at once. Those whom a search or a filter finds can be added or
  removed together, and if one of them can't be, none is.
- A case can open with an empty class, and then tells its lead that nobody can start yet.
- A deadline is optional, and the lead can move it until it has passed.
- The Progress tab is the lead's alone. It lists the whole class, and counts those who haven't started, are
  working and have handed in. The closing question gives the first two counts, to an admin too.
- A closed case leaves the first screen of those who didn't start.

Writing a report
- Where a case scores judgment, trainees see the table of points before they start and while they work,
  and the guide says that a credit takes reporting. The best possible score would hint at the notes, so
  it's only shown after closing.
- A report is saved as it's made, and at closing it's marked whether or not it was handed in.
- A chosen finding begins as Report. Switching it keeps its cards, and citing never switches it. Switching
  to Report hides a next step, and switching back restores it.
- A next step is saved as it's typed, and later changes wait for it, however long an outage lasts. If two
  screens change the same one, the later is asked which to keep. It can't be typed in while its finding
  is being dropped or brought back, or its report handed in.
- Undo is offered for 10 seconds. Once it has failed, it stays on offer until it works, it's dismissed, its
  case's page is left, or the case closes.
- If a change fails while handing in or opening waits for it, they stop and say which, until that's
  dismissed or the button is pressed again. That press goes ahead with what the screen then shows, but a
  next step that can't be saved stops every handing in. Canceling the opening question while it waits
  leaves the case a draft.

Results
- The counts "On one source" and "Unsupported" are of reported findings alone. A finding's tally counts
  those who followed it up with no support apart from those who had some.
- Reports are ranked by score if there is one, then by credits, and then by name, as the open question says.
