# Back Up the Finding

This is a web app for training factory auditors to back up their findings with independent evidence.

A lead auditor writes an invented clothing factory as evidence cards, each from a source such as a payroll sheet or an interview. She privately notes which findings each card supports. Her trainees choose findings and cite cards for them. When she closes the case, each finding is marked as corroborated, resting on one source or unsupported. Only a finding that two different sources support can earn a credit.

## Try it
This example takes one trainee through the sample case. You need Stet, and Node 22.15 or later. Start the server from this folder:

    ADMIN_EMAIL=you@example.com ADMIN_PASSWORD=a-long-password stet run --watch

1. **Open the case.** Go to http://127.0.0.1:8081, and sign in with that address and password. Press **Load a sample case**, then **Open to trainees**, and then **Open it**.
2. **Join as a trainee.** Go to the same address in a private window, and press **Create an account**. Enter ann@example.com, the name Ann and a long password, and press **Join**. The server prints a code in your terminal, in place of mailing it. Enter that, and press **Join** again.
3. **Put Ann in the class.** In the first window, press **Choose the class**, tick Ann, and press **Done**.
4. **Start her report.** In Ann's window, press **Silver Heron Garments**, and then **Start my report**.
5. **Cite some cards.** Press **Cite for** on card B1, tick "1. Operators work more than 60 hours a week", and press Escape. Do the same on C1. Then cite A1 and A2 for "4. Workers are fined for mistakes", and press **Hand it in**.
6. **Close the case.** In the first window, press **Close and mark**, and then **Close it**.
7. **Read the marks.** Ann's window now shows 1 of 5 credits, and a score of 1 of 13. Finding 1 is corroborated, since the gate log and an interview agree. Finding 4 rests on one source, since both of its cards are from the payroll. Below those are the four well-supported findings that she overlooked.

Ctrl-C stops the server, which keeps what it has saved in the folder data/.

## Running your own cases
Anyone may join as a trainee. An admin makes people lead auditors on the People screen, and can demote or disable any other admin. A lead or an admin presses **New case** to write one, and then runs it as above.

A case can score judgment, as the sample and new cases do. Trainees then either report a finding, or say that they'd follow it up and write a next step. Reporting what they haven't corroborated costs points, as finding 4 did for Ann. To turn that off in a draft, untick **Score judgment** under **Edit the briefing**.

The People screen adds up each person's cases, credits and score. It counts the closed cases that its reader led or took part in, since any other case's marks are kept from them. So two readers can see different totals.

[NOTES.md](NOTES.md) has the rest of the rules, including the points.

## Limits
- Each case is kept to its own class, but **someone who has seen one run's answers knows those of its copies, and any lead can read the sample's.** The app warns of the first and can't detect either, so choose each class with that in mind.
- Two names for a source count as the same despite most capitals, spaces and invisible characters, and so do two findings. Some still count as different: Turkish capitals of i (Işık and IŞIK), letters from two alphabets that look alike, curly and straight apostrophes, and a few characters that show nothing, such as U+FFFC, U+2800 and U+3164. So check that no source is listed twice.
- A topic's findings are in alphabetical order only for A to Z, capital or not. One that begins with an accented letter or a curly quotation mark comes after Z.
- A change that's still being saved is lost if its tab is closed or reloaded, and so is the chance to undo dropping a finding.
- If the server goes down as an Undo is sent, the page waits, and only offers it again once it hears that it failed.
- If a next step is too long and also clashes with another screen's, then after Drop and Undo, shortening it replaces the other text without asking.

## What's proved
`stet prove` shows these for every input. They're about what the server saves and sends, and **of what the page does, only the rule under Taking turns is proved.** They cover calls that return, and take Stet's store, its sign-in and its saving of typed text on trust.

**Marking** (src/marking.stet, src/marking_rule.stet, src/marking_theorems.stet)
- A chosen finding is corroborated exactly when cited cards from two different sources support it. It's unsupported if no cited card does, and otherwise rests on one source.
- There's a credit for each finding that's reported and corroborated, and none for a follow-up. So cards from one source never earn a credit, and citing more never loses one.
- A finding's marks list just the cards that were cited for it, and say rightly which of them support it. They show its next step only if it's a follow-up.
- The overlooked findings are exactly the well-supported ones that weren't chosen.

**Scores** (the same files)
- Only a case that scores judgment has scores or missed follow-ups.
- The score and the best possible are what the points in NOTES.md add up to.
- The missed follow-ups are exactly the findings with one source that weren't chosen.
- Reporting a finding without corroborating it scores less than following it up with the same cards, and less than leaving it out.
- No report scores above the best, and two cards for each finding are enough to reach it.

**Whose marks** (src/debrief.stet, src/cases.stet)
- Marks come from that author's saved report, and that case's file, notes and setting. So do the credits and the score on the first screen.
- Once a case has closed, its lead and those who took part get the notes and every report's marks. Nobody else gets any.

**Totals** (src/totals.stet, src/figures.stet)
- A person's totals are exactly the sums of their marks on the closed cases that they started, and that the reader led or took part in. Each counts once, and a draft or an open case adds nothing.
- Only the cases that score judgment add to a score or its best. With none of those, there's no score.
- Nobody has more credits than were possible, or a score above the best.

**Writing a report** (src/reports.stet)
- While a case is open and has time left, anyone in its class can start an empty report, hand it in and take it back. They can always read it as it's saved.
- Until they hand in, they can choose any finding and cite any card, up to the limit. If the case scores judgment, they can also switch a chosen finding between Report and Follow up, and give it a next step of up to 300 characters, unless that would overwrite another screen's.
- Each of those changes that's accepted is saved as it was sent, and leaves the rest of the report alone. But citing a card also chooses its finding, and dropping a finding drops its cards, its follow-up and its next step.
- Dropping a finding tells the page what was saved of it, and an Undo that's accepted puts back all that it's given. If that includes a next step, it replaces any that has been written since.

**Classes** (src/classes.stet)
- A case's lead can add any other person whom the app knows, and remove anyone who hasn't started. That changes just the people she named.
- She can do so only while she's still a lead, on a draft or on an open case with time left. Nobody else can.
- Only someone in the class can start. Whoever has started counts as in it, which is how older cases get their classes.
- Her list has those she chose whom the app still knows, and all who have started. It says rightly who has started and who has handed in.

**Closing** (src/stages.stet)
- Closing by hand is refused if anyone is still working whom the request didn't count. While there's time left, a lead who has counted everyone can close.

**Changes** (src/rules.stet). These hold for every route and job.
- Only a lead or an admin starts a case. It begins as a draft with an empty class, and never gets another lead.
- Only its own lead changes it, except that its deadline, or an admin who isn't taking part, may close it.
- It only opens if she's still a lead, a finding could earn credit, and no finding has one of the old ids that counted up.
- Its briefing, "Score judgment" setting, file and notes change only while it's a draft. It isn't made a draft again once someone has started.
- A new deadline is in the future. Once one has passed, the case can only close, and a closed case never changes.
- Only its author changes a report, on someone else's open case, before the deadline and while it isn't handed in.

**Saved data** (src/validity.stet). Every change keeps these true. They're also checked on every save, and a new release won't start on data that breaks them.
- Every case has its file and notes, and someone has a report just if they've started. Every class has its case, whose lead isn't in it.
- Every card has a source, and no two things in a file share an id. No two sources have exactly the same name, nor two findings exactly the same words.
- The notes and the reports name only the file's cards and findings, and a report keeps to the case's limit on cards.
- Only a chosen finding is followed up or has a next step, of up to 300 characters, and only in a case that scores judgment.

**Secrets** (src/privacy.stet, src/access.stet)
- Before closing, the notes are only for the case's lead, and a report, with its follow-ups and next steps, only for its author. Afterward they're only for the lead and those who took part.
- A draft is only for its lead, and any other case only for its lead, its class and the admins. Anyone else is answered just as by a server with no cases, and doesn't have it on their first screen.
- Who else she has chosen for a class is only for its lead, and for an admin who could close the case. The list of who has started and handed in goes only to her, and to admins who aren't taking part. After closing, those who took part see each other's names.

For anyone else, a secret makes no difference to what they can read about that case, to whether or why their changes to it are refused, or to what's saved in their own report. The proof covers every call that takes a case's id today, and a new one has to be added to src/privacy.stet by hand. It leaves out:
- whether any other reply tells a classmate, or an admin, who has started or handed in
- what's in the reply to an accepted change
- the first screen, apart from which cases it lists and where the reader stands with each
- timing, and any copy of a secret that's saved elsewhere or sent on

**Taking turns** (site/src/app.stet). Any press that edits a draft, a class or a report, opens a case or hands in has first taken a turn in site/src/turns.stet. That leaves out starting a report and typing a next step, and a new mutation has to be added to the list by hand. That a turn keeps changes in order is only tested.

## What's only tested
`stet test` checks these on examples and on generated inputs, but nothing proves them.

- Changes on one screen take effect in order, and handing in or opening either includes all that was being saved or says what was lost. src/connection_model.tests compares generated changes on a bad connection with a plain model, and src/opening.tests loses each kind of change to a draft.
- Undo brings everything back, or else stays on offer. A next step that was too long or clashed with another screen's comes back still unsaved, in place of any newer one. src/undo.tests tries it against refusals, outages and a server that's down.
- A lead can write, open and copy a case, and her edits are saved as she made them. It's proved that an accepted tick of what a card supports is saved, but not that later edits, opening or copying keep it. src/model.tests compares generated edits, reports and marks with a plain model, src/class_model.tests does the same for classes, and src/deleting.tests tries each delete from a stale screen.
- Names count as the same, and findings are put in order, as Limits says above.
- The sample scores judgment, and a copy keeps the setting.
- Only leads and admins can ask for totals, and the first screen lists each open case that its reader may see.
- Nothing else in a reply gives a secret away. src/secrets.tests plays a draft, an open case and a closed one twice with different secrets, classes, classmates' progress or hidden next steps, and compares what outsiders are sent, admins included. It can't make up arguments for a few calls, which it names as it runs, so the scenes send those by hand.
- Neither the findings' order nor their ids show which the lead wrote first, and an old draft keeps its notes when its findings get new ids. NOTES.md says where that stops.
- A case does close at its deadline, and keeps to its limits on size.
- Accounts and roles work as described, and the app knows just those with an account or an invitation. The rule that only a lead sets someone else's name is also checked on every save.
- The page shows what the server sends. It also works out each finding's points, the averages and the ranking, tells the server whom the closing question counted, and sorts and updates the totals. Its tests read back each figure, list and drawing, and try stale screens, lost replies and a window that narrows. A few run in Chromium. The rest have no layout, so only a picture shows if one thing covers another.
- The server copes with races, crashes and restarts. test/largest_case.sh runs the largest case, with a class of 300, through the built server, and src/readme.tests follows the example above.

## Working on it

    stet test           # checks the code and runs its tests. With --scripts, those in test/ too, which need Python 3
    stet prove          # proves the claims
    stet accept         # records the saved types, after they change
    stet release        # writes a release of the server, with the page in it, to out/

src/ is the server, site/ is the page, and share/ has the types that both use. Start with share/case_file.stet, src/marking_rule.stet, src/marking.stet and src/access.stet, and then site/src/case_screen.stet.

The page uses Stet's look, data tables, dialogs, menus, tabs, toasts and tooltips, and its `typing` saver for next steps. It leaves these parts:
- **extra/panes,** because the evidence scrolls with the page, and a phone shows one side at a time.
- **combobox's MultiSelect,** because findings are sentences to read and tick beside a card, and a menu shows them all without typing. A class is chosen from a table, since 40 chips are hard to check, and a table can add all that a search finds.
- **extra/sortable,** because nothing is put in order by hand. The findings' order is fixed, so that it doesn't show which were written first.
- **extra/tree_view,** because a source's cards are all meant to be read, and not folded away.

## Putting it online
Stet's pages are experimental.

For a hosting service, run `stet release --verify --target x86_64-linux-gnu` and then `stet deploy docker`, which adds a Dockerfile and out/backup. Ship everything in out/, and give it these settings. `stet doc DEPLOY BACKUPS` has the rest.
- HOST=0.0.0.0 serves other machines, and PORT is 8080 by default. HOSTS lists the names that people call it by, separated by commas, such as notes.example.com or a router's nas.lan or nas.fritz.box. The server refuses any other, apart from an address or a local name such as localhost.
- STET_BEHIND_PROXY=https says that a proxy in front of it handles TLS. With no proxy, as on a local network, set it to `none`. Passwords and cookies then travel unencrypted.
- DATA is the folder that it saves in, which has to be on a disk that lasts. After the first start, set DATA_THERE=1, so that it won't start empty if that disk is missing. Back it up with `out/backup --from FOLDER --to NEW_FOLDER`, and never with cp. A release from before there were follow-ups won't start on data that this one has saved, so back up before you upgrade.
- ADMIN_EMAIL and ADMIN_PASSWORD add an admin. Use an address that's yours, since its mail can reset the password. If no admin can sign in, a new address adds another.
- SMTP is the mail relay's HOST:PORT, and SMTP_LOGIN is user:password@HOST if it needs a login. MAIL_FROM is the sender's address, and SITE_URL is where a mail's links lead.
