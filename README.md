# Back Up the Finding

A web app for training factory auditors. A lead auditor writes an invented clothing factory as evidence cards, and privately notes which findings each card supports. Trainees choose findings and cite cards for them. When the case closes, each finding is marked corroborated, resting on one source or unsupported, and everyone sees what they overlooked and how the class did.

A case can also score judgment, as new ones do. Trainees then either report a finding or say that they'd follow it up, and reporting what they haven't corroborated costs points. A draft's **Edit the briefing** has the setting.

The People screen adds up each person's cases, credits and score. It counts the closed cases that its reader led or took part in, since any other case's marks are kept from them.

    ADMIN_EMAIL=you@example.com ADMIN_PASSWORD=a-long-password stet run --watch

Open http://127.0.0.1:8081, sign in with those, and press **Load a sample case** and then **Open to trainees**. To be a trainee, create an account in a private window, with the code that the server prints. Back in the first window, press **Choose the class** and tick that account, and the case appears on its first screen. An admin makes people lead auditors on the People screen, and can demote or disable any other admin. It needs Node 22.15 or later.

Each case is kept to its own class, but **someone who has seen one run's answers knows those of its copies, and any lead can read the sample's.** The app doesn't try to detect either, so choose each class with that in mind.

[NOTES.md](NOTES.md) has the rules.

## What's proved
`stet prove` shows these for every input. They're about what the server saves and sends, and **of what the page does, only the rule under Taking turns is proved.** They cover calls that return, and take Stet's store, its sign-in and its saving of typed text on trust.

**Marking** (src/marking_rule.stet, src/marking_theorems.stet)
- A chosen finding is corroborated exactly when cited cards from two different sources support it. It's unsupported if no cited card does, and otherwise rests on one source.
- There's a credit for each finding that's reported and corroborated, and none for a follow-up. So cards from one source never earn a credit, and citing more never loses one.
- A finding's marks list just the cards that were cited for it, and say rightly which of them support it. They show its next step only if it's a follow-up.
- The overlooked findings are exactly the well-supported ones that weren't chosen.

**Scores** (the same files)
- Only a case that scores judgment has scores or missed follow-ups.
- The score and the best possible are what the points in NOTES.md add up to.
- The missed follow-ups are exactly the findings with one source that weren't chosen.
- Reporting a finding without corroborating it scores less than following it up with the same cards, and less than leaving it out.
- No report scores above the best, and two cards for each finding are enough to reach it.

**Whose marks** (src/debrief.stet, src/cases.stet)
- Marks come from that author's saved report, and that case's file, notes and setting. So do the credits and the score on the first screen.
- Once a case has closed, its lead and those who took part get the notes and every report's marks. Nobody else gets any.

**Totals** (src/totals.stet)
- A person's totals are exactly the sums of their marks on the closed cases that they started, and that the reader led or took part in. Each counts once, and a draft or an open case adds nothing.
- Only the cases that score judgment add to a score or its best. With none of those, there's no score.
- Nobody has more credits than were possible, or a score above the best.

**Writing a report** (src/reports.stet)
- While a case is open and has time left, anyone in its class can start an empty report, hand it in and take it back. They can always read it as it's saved.
- Until they hand in, they can choose any finding and cite any card, up to the limit. If the case scores judgment, they can also switch a chosen finding between Report and Follow up, and give it a next step of up to 300 characters, unless that would overwrite another screen's.
- Each of those changes that's accepted is saved as it was sent, and leaves the rest of the report alone. But citing a card also chooses its finding, and dropping a finding drops its cards, its follow-up and its next step.
- Dropping a finding tells the page what was saved of it, and an Undo that's accepted puts back all that it's given. If that includes a next step, it replaces any that has been written since.

**Classes** (src/classes.stet)
- A case's lead can add any other person whom the app knows, and remove anyone who hasn't started. That changes just the people she named.
- She can do so only while she's still a lead, on a draft or on an open case with time left. Nobody else can.
- Only someone in the class can start. Whoever has started counts as in it, which is how older cases get their classes.
- Her list has those she chose whom the app still knows, and all who have started. It says rightly who has started and who has handed in.

**Closing** (src/stages.stet)
- Closing by hand is refused if anyone is still working whom the request didn't count. While there's time left, a lead who has counted everyone can close.

**Changes,** by any route or job (src/rules.stet)
- Only a lead or an admin starts a case. It begins as a draft with an empty class, and never gets another lead.
- Only its own lead changes it, except that its deadline, or an admin who isn't taking part, may close it.
- It only opens if she's still a lead, a finding could earn credit, and no finding has one of the old ids that counted up.
- Its briefing, "Score judgment" setting, file and notes change only while it's a draft. It isn't made a draft again once someone has started.
- A new deadline is in the future. Once one has passed, the case can only close, and a closed case never changes.
- Only its author changes a report, on someone else's open case, before the deadline and while it isn't handed in.

**Saved data** (src/validity.stet). Every change keeps these true. They're also checked on every save, and a new release won't start on data that breaks them.
- Every case has its file and notes, and someone has a report just if they've started. Every class has its case, whose lead isn't in it.
- Every card has a source, and no two things in a file share an id. No two sources have exactly the same name, nor two findings exactly the same words.
- The notes and the reports name only the file's cards and findings, and a report keeps to the case's limit on cards.
- Only a chosen finding is followed up or has a next step, of up to 300 characters, and only in a case that scores judgment.

**Secrets** (src/privacy.stet, src/access.stet)
- Before closing, the notes are only for the case's lead, and a report, with its follow-ups and next steps, only for its author. Afterward they're only for the lead and those who took part.
- A draft is only for its lead, and any other case only for its lead, its class and the admins. Anyone else is answered just as by a server with no cases, and doesn't have it on their first screen.
- Who else she has chosen for a class is only for its lead, and for an admin who could close the case. The list of who has started and handed in goes only to her, and to admins who aren't taking part. After closing, those who took part see each other's names.

For anyone else, a secret makes no difference to what they can read about that case, to whether or why their changes to it are refused, or to what's saved in their own report. The proof covers every call that takes a case's id today, and a new one has to be added to src/privacy.stet by hand. It leaves out:
- whether any other reply tells a classmate, or an admin, who has started or handed in
- what's in the reply to an accepted change
- the first screen, apart from which cases it lists and where the reader stands with each
- timing, and any copy of a secret that's saved elsewhere or sent on

**Taking turns** (site/src/app.stet). Any press that edits a draft, a class or a report, opens a case or hands in has first taken a turn in site/src/turns.stet. That leaves out starting a report and typing a next step, and a new mutation has to be added to the list by hand. That a turn keeps changes in order is only tested.

## What's only tested
- That changes on one screen take effect in order, and that handing in or opening either includes all that was being saved or says what was lost. src/connection_model.tests compares generated changes on a bad connection with a plain model, and src/opening.tests loses each kind of change to a draft. A change that's still being saved is lost if its tab is closed or reloaded.
- That Undo brings everything back, even an unsaved next step, or else stays on offer. src/undo.tests tries it against refusals, outages and a server that's down. What was dropped is kept only in that tab.
- That a lead can write, open and copy a case, and that her edits are saved as she made them. It's proved that an accepted tick of what a card supports is saved, but not that later edits, opening or copying keep it. src/model.tests compares generated edits, reports and marks with a plain model, src/class_model.tests does the same for classes, and src/deleting.tests tries each delete from a stale screen.
- That names count as the same despite most capitals, spaces and invisible characters. Some still count as different: Turkish capitals of i, letters from two alphabets that look alike, curly and straight apostrophes, and a few characters that show nothing. So check that no source is listed twice.
- That a topic's findings are in alphabetical order. That holds only for A to Z, so one that begins with an accented letter or a curly quotation mark comes after Z.
- That the sample scores judgment, and that a copy keeps the setting.
- That only leads and admins can ask for totals, and that the first screen lists each open case that its reader may see.
- That nothing else in a reply gives a secret away. src/secrets.tests plays a draft, an open case and a closed one twice with different secrets, classes or hidden next steps, and compares what outsiders are sent, admins included. It can't make up arguments for a few calls, which it names as it runs, so the scenes send those by hand.
- That neither the findings' order nor their ids show which the lead wrote first, and that an old draft keeps its notes when its findings get new ids. NOTES.md says where that stops.
- That a case does close at its deadline, a case's limits on size, and accounts and roles, including that the app knows just those with an account or an invitation. That only a lead sets someone else's name is also checked on every save.
- The whole page. It works out each finding's points, the averages and the ranking, tells the server whom the closing question counted, and shows, sorts and updates the totals. Its tests read back each figure, list and drawing, and try stale screens, lost replies and a window that narrows. Those that choose a class run in Chromium. The rest have no layout, so only a picture shows if one thing covers another. Others try races, crashes and restarts, and test/largest_case.sh runs the largest case, with a class of 300, through the built server.

## Working on it

    stet test           # checks the code and runs its tests. With --scripts, those in test/ too, which need Python 3
    stet prove          # proves the claims
    stet accept         # records the saved types, after they change
    stet release        # writes a release of the server, with the page in it, to out/

src/ is the server, site/ is the page, and share/ has the types that both use. Start with share/case_file.stet, src/marking.stet and src/access.stet, and then site/src/case_screen.stet.

The page uses Stet's look, data tables, dialogs, menus, tabs, toasts and tooltips, and its `typing` saver for next steps. It leaves these parts:
- **extra/panes,** because the evidence scrolls with the page, and a phone shows one side at a time.
- **combobox's MultiSelect,** because findings are sentences to read and tick beside a card, and a menu shows them all without typing. A class is chosen from a table, since 40 chips are hard to check, and a table can add all that a search finds.
- **extra/sortable,** because nothing is put in order by hand. The findings' order is fixed, so that it doesn't show which were written first.
- **extra/tree_view,** because a source's cards are all meant to be read, and not folded away.

## Putting it online
Stet's pages are experimental, and `stet doc KNOWN.pages` lists their known bugs.

For a hosting service, run `stet release --verify --target x86_64-linux-gnu` and then `stet deploy docker`, which adds a Dockerfile and out/backup. Ship everything in out/, and give it these settings. `stet doc DEPLOY BACKUPS` has the rest.
- HOST=0.0.0.0 serves other machines, and PORT is 8080 by default. HOSTS lists the names that people call it by, separated by commas, such as notes.example.com or a router's nas.lan or nas.fritz.box. The server refuses any other, apart from an address or a local name such as localhost.
- STET_BEHIND_PROXY=https says that a proxy in front of it handles TLS. With no proxy, as on a local network, set it to `none`. Passwords and cookies then travel unencrypted.
- DATA is the folder that it saves in, which has to be on a disk that lasts. After the first start, set DATA_THERE=1, so that it won't start empty if that disk is missing. Back it up with `out/backup --from FOLDER --to NEW_FOLDER`, and never with cp. A release from before there were follow-ups won't start on data that this one has saved, so back up before you upgrade.
- ADMIN_EMAIL and ADMIN_PASSWORD add an admin. Use an address that's yours, since its mail can reset the password. If no admin can sign in, a new address adds another.
- SMTP is the mail relay's HOST:PORT, and SMTP_LOGIN is user:password@HOST if it needs a login. MAIL_FROM is the sender's address, and SITE_URL is where a mail's links lead.
