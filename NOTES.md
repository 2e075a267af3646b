# Notes

## Open questions
None.

## Rules that always hold
Marking
- A finding is corroborated only if the cards cited for it that support it come from at least two
  different sources.
- It rests on one source if those cards all come from one, however many there are. It's unsupported if
  there are none.
- Each finding that's reported and corroborated earns one credit. Nothing else earns any, not even a
  corroborated follow-up, and nothing costs any.
- A trainee has overlooked each finding that the whole file corroborates and their report leaves out.

Scoring judgment
- Only a case whose "Score judgment" setting is on has follow-ups, next steps, scores or missed follow-ups.
- Reporting a finding gets +2 points if it's corroborated, −1 if it rests on one source and −2 if it's
  unsupported. Following it up gets +1, +1 and −1. Leaving it out gets 0. The score is the sum.
- So reporting a finding without corroborating it always scores less than following it up, and less
  than leaving it out.
- The best possible score is 2 for each finding that the whole file corroborates, and 1 for each where it
  has just one source. No report scores more, and some report scores that.
- A missed follow-up is a finding that's left out, where the whole file has just one source.
- A next step is never marked.

Totals
- A person's totals are exactly the sums of their marks on the cases counted, and each case counts once.
- The cases counted are the closed ones that the person started, and that the reader led or took part in.
  Handing in isn't needed, and being in the class isn't enough. So two readers can see different totals
  for one person, and an admin who had no part in any case sees none.
- A draft or an open case adds nothing to anyone's totals.
- A case that doesn't score judgment adds nothing to their score, nor to the best that it's out of.

Secrets
- Until a case is closed, only its lead sees her notes. Admins and other leads don't.
- Until a case is closed, only its author sees a report, with its follow-ups and next steps, and nobody
  sees how it would be marked or scored.
- After closing, others are sent a next step only if it's on a follow-up.
- The lead reads no report before closing. She sees who has started and who has handed in.
- After closing, only the lead and those who took part see the notes and the reports.
- Only its lead can see a draft. Being in its class shows nobody a draft, nor the answers unless they
  started.
- Nobody outside a case's class, apart from its lead and admins, learns anything of it. To them it's the
  same as a case that doesn't exist.
- Only its lead sees who is in a class, and an admin who could close the case. After closing, those who
  took part see each other's names on the reports.

Changes
- Only a lead auditor or an admin can start a case, and only whoever started it can change it. It's
  never handed to another lead.
- While its lead is a trainee, she can't open a case or change its class. She keeps the rest, so that she
  can finish one that's running.
- The briefing, the "Score judgment" setting, the evidence and the notes can't change once a case is open,
  so everyone is marked against the same file.
- A case only opens with random ids for its findings.
- An open case goes back to being a draft only if nobody has started on it.
- A case is closed by its lead, by an admin who isn't taking part in it, or by its deadline.
- Once its deadline has passed, a case can only close.
- A closed case never changes, opens again or is deleted.
- Only its author can change a report, and only while the case is open and its deadline hasn't passed.
- Nobody reports on their own case.
- A report cites only the case's own cards, for findings that it has chosen, within the case's limit.
- Only a chosen finding can be a follow-up or have a next step, which is up to 300 characters.

A bad connection
- Changes made on one screen take effect in the order that they were made, whatever the network does.
- A report is never handed in, nor a case opened, without a change that was made on that screen and was
  still being saved when the button was pressed.
- Pressing Undo never loses what was dropped. It all comes back, or Undo can be pressed again while the
  case is open.

Classes
- Everyone who has a report on a case is in its class, and only its lead puts anyone there. In a case
  that was saved before there were classes, the class is those who have started.
- Only someone in the class can start.
- Its lead changes it only while she's a lead or an admin, on a draft or on an open case until its deadline.
- Someone who has started can't be removed, and a lead isn't in her own class.
- A new case, the sample and a copy begin with an empty class.

Saved rows
- Every case has its file and notes, and everyone who has started has a report.
- Two sources in a case can't have the same name, and two findings can't have the same words. Most
  capitals, spaces and invisible characters don't make them different. These do: Turkish capitals of i
  (Işık and IŞIK), letters from two alphabets that look alike, curly and straight apostrophes, and a few
  characters that show nothing, such as U+FFFC, or U+2800 and U+3164 in place of a space.
- A pair that's already saved, and differs only by an unusual space or an invisible character, stays until
  its lead renames one. It doesn't stop a draft from opening.
- The notes name only the file's own cards and findings.

## Other rules
- Anyone may join, as a trainee. Lead auditors can invite, disable and enable trainees, and admins give roles.
- Other leads and admins can be in a class. An admin outside it can read the case and close it, but can't
  start. The Progress tab is the lead's alone, and an admin is told in the closing question how many
  are left.
- A closed case leaves the first screen of those who didn't start.
- A class is chosen from everyone else who has an account or an invitation, even if they're disabled.
  If one of several people can't be added or removed, none is. Going back to a draft keeps the class.
- Each tick in the class's list is saved at once. Those whom a search or a filter finds can be added or
  removed together. The list warns that one run's answers are also those of its copies.
- A case can open with an empty class, and then tells its lead that nobody can start yet.
- A withdrawn invitation is no longer listed or counted. Inviting that address again doesn't put it back.
- Progress lists the whole class, and counts those who haven't started, are working and have handed in.
- Each sheet, interview or walk that the lead names is one source, so two interviews are two. If she
  thinks that two things aren't independent, she files them under one.
- Each case limits how many cards a finding may cite. The lead chooses from 2 to 12, and it starts at 4.
- Cards keep the order that they were written in. The editor says that trainees see it, so that writing
  finding by finding hints at the notes.
- A case can't be opened until at least one of its findings could earn credit.
- A source can't be deleted while it has cards. Deleting a card or a finding takes it out of the notes.
- Deleting a draft, a card or a finding is refused once if anything that would go with it has changed on
  another screen.
- Escape asks before it closes a form that has been typed in. Cancel doesn't.
- An explanation that's being typed isn't stored on the device, since it's secret. A line by its field
  says that a reload loses it until it's saved.
- A case holds up to 20 sources, 100 cards and 30 findings. Leads are trusted staff, so there's no limit
  on how many cases they keep.
- Findings are listed by topic and then by their words, and not in the order that they were written. That's
  alphabetical only for A to Z, capital or not. Accented letters, other alphabets and curly quotation marks
  come after Z, and digits and straight quotation marks before A.
- Findings' ids, which trainees' browsers are sent, are random. An earlier version's counted up. Those are
  replaced when a draft is opened, and stay in a case that's already open or closed.
- A report is saved as it's made. Handing it in tells the lead and locks it, and its author can take it
  back while the case is open. At closing every report is marked, whether or not it was handed in.
- Handing in and opening wait for every change that's being saved, including a draft's class. If any
  fails, they stop and say which, until that's dismissed or the button is pressed again. That press goes
  ahead with what the screen then shows. A change that had already failed holds nothing up.
- Canceling the opening question while it waits leaves the case a draft.
- "Score judgment" is under "Edit the briefing". It's on for a new case and the sample, and off for a case
  that was saved before there was such a setting.
- A chosen finding begins as Report. Switching it keeps its cards, and citing never switches it. The limit
  on cards is the same for a follow-up.
- Switching to Report hides a next step, and switching back restores it.
- A next step is saved as it's typed, and isn't stored on the device, since it's secret. Handing in waits
  for it, and stops if it can't be saved. If two screens change the same one, the later is asked which to keep.
- A change that's made after typing a next step waits for it, however long an outage lasts. A next step
  can't be typed in while its finding is being dropped or brought back, or its report handed in.
- Dropping a finding drops its cards, its follow-up and its next step. Undo restores them all or none.
- Undo also puts back a next step that was too long or clashed with another screen's, still unsaved. If
  what was dropped had a next step, an Undo that works replaces a newer one without asking.
- Undo is offered for 10 seconds. Once it has failed, it stays on offer until it works, it's dismissed, its
  case's page is left, or the case closes.
- Trainees see the table of points before they start and while they work. The best possible score would
  hint at the notes, so it's only shown after closing.
- The counts "On one source" and "Unsupported" are of reported findings alone.
- Where there are scores, reports are ranked by score, then credits, then name. A finding's tally counts
  those who followed it up with no support apart from those who had some.
- A deadline is optional, and has to be in the future. The lead can move it until it has passed.
- A copy of a case has its file, notes and "Score judgment" setting, and no reports.
- The closing question says how many are still working, and how many haven't started. Closing is refused
  once if anyone is still working whom it didn't count.
- Someone who is disabled keeps their cases, reports and totals, and their report is still marked.
- The People screen shows each person's Cases, Credits and Score, and says which cases it counts. With
  nothing to add up, Cases is 0 and the others are a dash. The list for choosing a class has no totals.
- Credits and Score sort by the share earned, and dashes go last in both directions. The search doesn't
  look in the totals.
- Before a trainee starts a case that scores judgment, the guide says that a corroborated finding earns a
  credit "if you report it". The sign-in screen's guide is about no case, and leaves that out.
