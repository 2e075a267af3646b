# Reviews

## 2027-01-08, at a375249

### What I tried
- **The built server:** a stranger, a trainee and a lead calling what isn't theirs, a repeated call, 18
  citations racing for four places, huge numbers, odd names, invitations across ranks, a kill and a restart,
  two servers on one folder, a log cut short, and the largest case.
- **The page, in scenes:** outages, two devices, Drop and Undo, a reload while typing, a case that changes
  under an open screen, deadlines at a clock change and in 9999, 28 reports with ties, the largest case on a
  phone, and random steps.
- I saw no wrong mark or total for a saved report, no leak and no panic.

### Bugs, worst first
The first two start from the sample, open to Ann, who has started.

1. **After an outage, a report is handed in without a change that was made before "Hand it in".**
   - *Input.* Ann has cited B1 for finding 1. Her network goes down (`tab.set_network(:offline)`). She ticks
     finding 1 under C1's "Cite for", and the tick shows. After 20 s, with it still showing, she presses
     "Hand it in". The network is back 15 s later. Lea then closes the case.
   - *Right answer.* The report is handed in with C1, for a credit and a score of 2. Or else it isn't handed
     in, and she's told why, as for a next step that can't be saved. She handed in what her screen showed.
   - *What it did.* It dropped the citation, locked the report and said "Handed in. Your marks will appear
     here when the case closes." Ann got 0 of 5 credits and −1 of 13. The tick does go, and a notice says
     "The server can't be reached. Please try again.", but not what was lost.
   - A switch goes the same way. With A1 cited for finding 4, she pressed "Follow up" in the outage. It was
     handed in as Report, and scored −1 in place of +1.

2. **Drop and then Undo loses a next step that's too long.**
   - *Input.* Ann follows up finding 4, citing A1. As its next step she types "Ask Rina about it. " 17 times,
     which is 323 characters. The field keeps it, and says that it wasn't saved. She presses "Drop", and then
     "Undo".
   - *Right answer.* Her text is back in its field to be shortened, or is at least quoted. NOTES.md says that
     Undo restores the cards, the follow-up and the next step, "all or none".
   - *What it did.* The follow-up and A1 came back, with an empty next step. Her text was nowhere on the
     screen, and nothing said that it had gone.

3. **One source can still be entered twice, and so corroborate itself.**
   - *Input.* In a draft, Lea adds the source "Interview with Işık" and then "INTERVIEW WITH IŞIK". Or she adds
     "Payroll sheet", and then pastes the same name with U+FFFC at its end, which Chromium doesn't draw.
   - *Right answer.* The second is refused, as "PAYROLL SHEET" is. NOTES.md says that "capitals, spaces of any
     kind and invisible characters don't make them different".
   - *What it did.* It saved both of each pair. With a card from each of the Işık pair, a finding was "Well
     supported", with "2 cards from 2 sources". It also took "İpek" beside "ipek", and "Payroll sheet" with
     the blank U+2800 or U+3164 for its space.

### For the owner to decide
Each of these looks deliberate, or is named in a claim, README.md or NOTES.md. I saw each one.
- **Totals depend on who reads them,** which is NOTES.md's open question. After Lea's case closed, she got
  Ann's totals, and an admin and another lead got none. The ticket asks for every closed case that Ann took
  part in.
- **A lead who leaves takes her cases with her.** With Lea disabled, an admin who had no part in her closed
  case got none of its reports, and couldn't copy it. A new lead can't take over her course.
- **Undo overwrites a newer next step, without asking.** Ann dropped a follow-up whose next step was "Old",
  added it again and wrote "Ask Rina", which was saved. She pressed Undo within its 10 s, and had just "Old".
- **Names that only look alike are two sources.** "Payroll sheet" was taken again with a Cyrillic "а", and
  "Rina's" with a curly apostrophe, which a phone may type by itself.
- **The answers are easy to get ahead of another run.** A lead in the sample's class read its answers by
  loading her own. A trainee who only pressed Start got every marked report at closing. An earlier ticket
  accepted both.

### What the claims permit
In a scratch copy I planted these three slips together, and `stet prove` still passed. The program has none
of them, and I didn't run the tests on them.
- `cases.get` tells a classmate whether someone else has handed in.
- The reply to choosing a finding has the size of the class.
- Editing a card wipes the lead's ticks on it.

## 2027-01-08, a second look, at dfbfa01

The code is the same as above, so that review's bugs still stand. These are new.

### What I tried
- **Upgrades:** data saved by three earlier builds (3a659c4, 1118153 and 0c7dda8), with a draft, open and closed
  cases, and a deadline that passed in between. Marks, notes and citations were all kept.
- **A long history:** 40 closed cases with 100 cards, 30 findings and 60 full reports each, whose totals took
  0.13 s, and the sample with 296 reports.
- **Accounts:** links that were used, replaced or withdrawn, joining while invited, a new password, and a changed
  ADMIN_EMAIL.
- **The built page in Chromium:** double clicks, Escape, Back after signing out, a half-typed deadline, markup and
  control characters in text, and phones.
- **The order of changes, in scenes:** Drop, Undo, handing in and opening on a slow or broken network, two screens
  editing one finding, and a session that ends while someone types.
- I saw no wrong mark for what was saved, no leak and no panic.

### Bugs, worst first
The first three start from the sample. In 1 and 3 it's open to Ann, who has started.

1. **A Drop is saved after citations that were made later, and wipes them.** An outage of 4 s is enough.
   - *Input.* Ann has cited A1 for finding 1, and follows up 4 with A1. Her network goes down
     (`tab.set_network(:offline)`). She types "Ask Rina." as 4's next step, and presses "Drop" on finding 1 to
     start it again. She ticks finding 1 under B1's and C1's "Cite for", and presses "Hand it in". The network
     comes back, and Lea closes the case.
   - *Right answer.* Finding 1 is handed in with B1 and C1, for 1 credit and a score of 3, since she cited them
     after the Drop. That's what she gets if she doesn't type the next step.
   - *What it did.* It handed the report in without finding 1, for 0 credits and a score of 1. It said "Handed in"
     and "Dropped the finding and its citations", with no error, and refused the Undo. I saw the same marks from
     the built server in Chromium.
   - It doesn't take an outage, or handing in. With just the next step's reply late (`:late_reply(6s)`), and a
     second or two between her steps, B1 was wiped and C1 stayed.

2. **After an outage, a case opens without a tick that its lead made first, and everyone is marked without it.**
   This is like the first review's bug 1, but in the lead's notes.
   - *Input.* In a draft, Lea's network goes down. She ticks finding 4 under C3's "Supports". After 20 s, with the
     tick still showing, she presses "Open to trainees" and "Open it". The network is back 15 s later. Ann
     starts, and reports 4 with A1 and C3. Lea closes the case.
   - *Right answer.* It opens with the tick, and Ann gets a credit and +2. Or else it stays a draft, and Lea is
     told why, since the notes can't be mended once someone has started.
   - *What it did.* It opened without the tick, and Ann got no credit and −1. Lea was shown Progress, which has no
     ticks, and "The server can't be reached. Please try again." Her only hint was that the question had counted
     5 under "Can earn credit", and not 6.

3. **An Undo that fails can't be tried again, though its message says to, so a saved next step is lost for good.**
   - *Input.* Ann follows up finding 4 with A1, A2, B1 and C1, and her next step "Ask Rina." is saved. She presses
     "Drop", cites D1 for finding 4, and presses "Undo". She's told "A finding can cite at most 4 cards in this
     case. Take one off first.", and takes D1 off.
   - *Right answer.* She can now press Undo, or her text is at least quoted. Restoring none is allowed by NOTES.md,
     but she has done what the message asked.
   - *What it did.* Undo had gone, and so had the four citations and her text.
   - If she presses Undo in an outage of 35 s, she's told "Please try again.", and it has gone too.

4. **A finding that begins with an accent or a quotation mark is out of order.** This one is small.
   - *Input.* Under Pay, Lea adds "Zero pay in March", "Émigré workers are paid less", "Fines are taken" and
     "“Bonus” is withheld".
   - *Right answer.* Bonus, Émigré, Fines, Zero. NOTES.md says "by topic and then alphabetically".
   - *What it did.* Fines, Zero, Émigré, Bonus.

### For the owner to decide
I saw each of these, and none breaks a rule.
- **An old draft can still open with one source entered twice.** NOTES.md lets a saved pair stay. A draft from
  3a659c4 had "Pay sheet" with an ordinary space and with a no-break one, and the server opened it with both.
- **Disabling someone who is invited ends their link.** Once enabled they're "Invited" again, but the link says
  that it has been used or has expired, so they need a new invitation.
- **The evidence's search leaves out labels and kinds.** "A1" and "interview" each get "No card mentions …". While a
  search is typed, a source that the lead adds doesn't appear either.
- **The bars under "Finding by finding" vanish in a very large class.** They're drawn for 60 reports, and blank
  for 296. The counts under them remain.
