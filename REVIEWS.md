# Reviews

## 2027-01-08, at a375249

### What I tried
- **The built server:** a stranger, a trainee and a lead calling what isn't theirs, a repeated call, 18
  citations racing for four places, huge numbers, odd names, invitations across ranks, a kill and a restart,
  two servers on one folder, a log cut short, and the largest case.
- **The page, in scenes:** outages, two devices, Drop and Undo, a reload while typing, a case that changes
  under an open screen, deadlines at a clock change and in 9999, 28 reports with ties, the largest case on a
  phone, and random steps.
- I saw no wrong mark or total for a saved report, no leak and no panic.

### Bugs, worst first
The first two start from the sample, open to Ann, who has started.

1. **After an outage, a report is handed in without a change that was made before "Hand it in".**
   - *Input.* Ann has cited B1 for finding 1. Her network goes down (`tab.set_network(:offline)`). She ticks
     finding 1 under C1's "Cite for", and the tick shows. After 20 s, with it still showing, she presses
     "Hand it in". The network is back 15 s later. Lea then closes the case.
   - *Right answer.* The report is handed in with C1, for a credit and a score of 2. Or else it isn't handed
     in, and she's told why, as for a next step that can't be saved. She handed in what her screen showed.
   - *What it did.* It dropped the citation, locked the report and said "Handed in. Your marks will appear
     here when the case closes." Ann got 0 of 5 credits and −1 of 13. The tick does go, and a notice says
     "The server can't be reached. Please try again.", but not what was lost.
   - A switch goes the same way. With A1 cited for finding 4, she pressed "Follow up" in the outage. It was
     handed in as Report, and scored −1 in place of +1.

2. **Drop and then Undo loses a next step that's too long.**
   - *Input.* Ann follows up finding 4, citing A1. As its next step she types "Ask Rina about it. " 17 times,
     which is 323 characters. The field keeps it, and says that it wasn't saved. She presses "Drop", and then
     "Undo".
   - *Right answer.* Her text is back in its field to be shortened, or is at least quoted. NOTES.md says that
     Undo restores the cards, the follow-up and the next step, "all or none".
   - *What it did.* The follow-up and A1 came back, with an empty next step. Her text was nowhere on the
     screen, and nothing said that it had gone.

3. **One source can still be entered twice, and so corroborate itself.**
   - *Input.* In a draft, Lea adds the source "Interview with Işık" and then "INTERVIEW WITH IŞIK". Or she adds
     "Payroll sheet", and then pastes the same name with U+FFFC at its end, which Chromium doesn't draw.
   - *Right answer.* The second is refused, as "PAYROLL SHEET" is. NOTES.md says that "capitals, spaces of any
     kind and invisible characters don't make them different".
   - *What it did.* It saved both of each pair. With a card from each of the Işık pair, a finding was "Well
     supported", with "2 cards from 2 sources". It also took "İpek" beside "ipek", and "Payroll sheet" with
     the blank U+2800 or U+3164 for its space.

### For the owner to decide
Each of these looks deliberate, or is named in a claim, README.md or NOTES.md. I saw each one.
- **Totals depend on who reads them,** which is NOTES.md's open question. After Lea's case closed, she got
  Ann's totals, and an admin and another lead got none. The ticket asks for every closed case that Ann took
  part in.
- **A lead who leaves takes her cases with her.** With Lea disabled, an admin who had no part in her closed
  case got none of its reports, and couldn't copy it. A new lead can't take over her course.
- **Undo overwrites a newer next step, without asking.** Ann dropped a follow-up whose next step was "Old",
  added it again and wrote "Ask Rina", which was saved. She pressed Undo within its 10 s, and had just "Old".
- **Names that only look alike are two sources.** "Payroll sheet" was taken again with a Cyrillic "а", and
  "Rina's" with a curly apostrophe, which a phone may type by itself.
- **The answers are easy to get ahead of another run.** A lead in the sample's class read its answers by
  loading her own. A trainee who only pressed Start got every marked report at closing. An earlier ticket
  accepted both.

### What the claims permit
In a scratch copy I planted these three slips together, and `stet prove` still passed. The program has none
of them, and I didn't run the tests on them.
- `cases.get` tells a classmate whether someone else has handed in.
- The reply to choosing a finding has the size of the class.
- Editing a card wipes the lead's ticks on it.
