# Back Up the Finding

A web app for training factory auditors. A lead auditor writes an invented clothing factory as evidence cards, and privately notes which findings each card supports. Trainees choose findings and cite cards for them. When the case closes, each finding is marked corroborated, resting on one source or unsupported, and everyone sees what they overlooked and how the class did.

A case can also score judgment, as new ones do. Trainees then either report a finding or say that they'd follow it up, and reporting what they haven't corroborated costs points. A draft's **Edit the briefing** has the setting.

The People screen adds up each person's cases, credits and score. It counts the closed cases that its reader led or took part in, since any other case's marks are kept from them.

    ADMIN_EMAIL=you@example.com ADMIN_PASSWORD=a-long-password stet run --watch

Open http://127.0.0.1:8081, sign in with those, and press **Load a sample case** and then **Open to trainees**. To be a trainee, create an account in a private window, with the code that the server prints. Back in the first window, press **Choose the class** and tick that account, and the case appears on its first screen. An admin makes people lead auditors on the People screen, and can demote or disable any other admin. It needs Node 22.15 or later.

Each case is kept to its own class, but **someone who has seen one run's answers knows those of its copies, and any lead can read the sample's.** The app doesn't try to detect either, so choose each class with that in mind.

[NOTES.md](NOTES.md) has the rules.

## What's proved
`stet prove` shows these for every input. They're about calls that return, and they take Stet's store and sign-in on trust.
- **Marking** (src/marking.stet). Each finding that a trainee chose is corroborated exactly when cited cards that support it come from two different sources, unsupported exactly when no cited card supports it, and otherwise rests on one source. Each cited card is listed as supporting if the notes say so, and otherwise as stray, and no other card is listed. The overlooked findings are exactly the well-supported ones that weren't chosen. Cards from one source never earn credit, and citing more never loses it.
- **Scores** (src/marking.stet). Where a case scores judgment, the score and the best possible are just what the points in NOTES.md add up to, and the missed follow-ups are exactly the findings with one source that weren't chosen. Otherwise there are none of those. Reporting a finding without corroborating it scores less than following it up with the same cards, and less than leaving it out. There's a credit for each finding that's reported and corroborated, and none for a follow-up. No report scores above the best, and one that cites at most two cards for each finding reaches it. A mark has its author's next step if it's on a follow-up, and otherwise none. The page works out each finding's points, the average and the ranking, which are only tested.
- **Whose marks** (src/debrief.stet, src/cases.stet). The marks that anyone is sent come from that case's saved setting, file and notes and that author's saved report, and so do the credits and the score on the first screen. Once a case has closed, its lead and those who took part get every report's marks, and nobody else gets any. They get a note for each finding too. The proof stops at what the server sends.
- **Totals** (src/totals.stet). The totals that a lead or an admin is sent are exactly the sums of each person's marks on the closed cases that the person started, and that the reader led or took part in. Each of those counts once, and nothing else counts, so neither a draft nor an open case does. Only the cases that score judgment add to a score or its best, and with none of those there's no score. Nobody has more credits than were possible, or a score above the best. The proof stops at what the server sends.
- **Writing a report** (src/reports.stet). While a case is open and has time left, anyone in its class can start, which saves an empty report, and can hand in and take back. They can always read it as it's saved. Until they hand in, they can choose any of its findings and cite any of its cards, up to the limit. Each choice or citation is saved as it was sent, and leaves the rest of the report alone, except that citing chooses the finding and dropping it drops its cards, its follow-up and its next step, which the page is told for its Undo. An Undo that's accepted puts back all that it's given. That it's accepted is only tested.
- **Following up** (src/reports.stet). Someone can switch a finding just if they could edit their report, it's chosen and the case scores judgment. The same goes for a next step of up to 300 characters, unless Stet's `SavedText` refuses it for overwriting another screen's. Neither changes anything else in the report.
- **Classes** (src/classes.stet, src/reports.stet). While she's still a lead, a case's lead can add anyone else who has a name saved, and remove anyone who hasn't started, on a draft or on an open case with time left. That changes just the people she named, and anything else is refused. Her list of the class has those she chose who still have a name, and those who have started, each as they stand. That just those with an account or an invitation have a name is only tested. Whoever has started counts as in the class by definition, which is how older cases get theirs.
- **Closing** (src/stages.stet). Closing by hand never cuts short someone whom the call didn't count, and while there's time left a lead who has counted everyone can close. That the page sends those whom its question counted is only tested.
- **Changes** (src/rules.stet), by any route or job. Only a lead or an admin starts a case, and it never gets another lead. Nobody else changes it, except that its deadline, or an admin who isn't taking part, may close it. It starts as a draft with an empty class, and only opens if its lead is still a lead, a finding could earn credit and no finding's id came from the counter. Its briefing, "Score judgment" setting, file and notes change only while it's a draft, it isn't made a draft again once someone has started, and once closed it never changes. A new deadline is in the future, and once one has passed the case can only close. Only its lead changes its class, while she's a lead, and before it closes or its deadline passes. Only someone in the class starts. Only its author changes a report, on someone else's open case, before the deadline and while it isn't handed in.
- **Saved rows** (src/validity.stet). Every case has its file and notes, and someone has a report just if they've started. Every class has its case, whose lead isn't in it. Every card has a source, and no two things in a file share an id. No two sources have the same name, nor two findings the same words. The notes name only the file's cards and findings, and a report keeps to those and to the case's limit. Only a chosen finding is followed up or has a next step, of up to 300 characters, and only in a case that scores judgment. Every change keeps all of that true. It's also checked on every save, and a new release won't start on rows that break it. That names count as the same despite capitals, spaces and invisible characters is only tested, and letters from two alphabets that look alike still count as different.
- **Secrets** (src/privacy.stet, src/access.stet). Before closing, the notes are only for the case's lead, and a report, with its follow-ups and next steps, only for its author. Afterward they're only for the lead and those who took part. A draft is only for its lead, and any other case for its lead, its class and the admins. Who else is in a class is only for its lead, and for an admin who could close it. For anyone else, changing one of those, or deleting the case, makes no difference to what a query about that case answers, to whether or why a change to that case is refused, or to what it saves in their own report. Someone who may not see a case is answered just as by a server that has none. The list of marks that goes to those who took part is left out for a change of class, and "Whose marks" says just what it holds. Apart from the saved-data rules, only two functions can look inside notes and reports at all. The proof covers the calls that privacy.stet lists, which today are all that take a case's id. Of the list of cases, it covers where the user stands with each, and that it has no case that they may not see. That it has the open ones that they may is only tested. The proof says nothing of timing, or of a copy that's saved in another row or sent on.

## What's only tested
- That a lead can write, open, copy and close a case, and that her edits are saved as she made them, apart from her ticks of what a card supports, which are proved. src/model.tests compares generated edits, reports and marks with a plain model, src/class_model.tests does the same for classes, and src/deleting.tests tries each delete from a stale screen.
- That the sample scores judgment, that a copy keeps the setting, and that handing in waits for a next step that has just been typed.
- That only leads and admins can ask for totals, and that the People screen puts them in the right rows, sorts them by the share earned and follows a case's closing.
- That nothing else in a reply gives a secret away. src/secrets.tests plays a draft, an open case and a closed one twice with different secrets, classes or hidden next steps, and compares what outsiders are sent, admins included. It can't make up arguments for a few calls, which it names as it runs. The scenes send those by hand, and the proof covers them.
- That neither the findings' order nor their ids show which the lead wrote first, and that an old draft keeps its notes when its findings get new ids. NOTES.md says where that stops.
- That a case does close at its deadline, a case's limits on size, and accounts and roles. That only a lead sets someone else's name is also checked on every save.
- The whole page. Its tests read back each figure, list and drawing, and try stale screens, lost replies and a window that narrows. Those that choose a class run in Chromium. The rest have no layout, so only a picture shows if one thing covers another. Others try races, crashes and restarts, and test/largest_case.sh runs the largest case, with a class of 300, through the built server.

## Working on it

    stet test           # checks the code and runs its tests. With --scripts, those in test/ too, which need Python 3
    stet prove          # proves the claims
    stet accept         # records the saved types, after they change
    stet release        # writes a release of the server, with the page in it, to out/

src/ is the server, site/ is the page, and share/ has the types that both use. Start with share/case_file.stet, src/marking.stet and src/access.stet, and then site/src/case_screen.stet.

The page uses Stet's look, data tables, dialogs, menus, tabs, toasts and tooltips, and its `typing` saver for next steps. It leaves these parts:
- **extra/panes,** because the evidence scrolls with the page, and a phone shows one side at a time.
- **combobox's MultiSelect,** because findings are sentences to read and tick beside a card, and a menu shows them all without typing. A class is chosen from a table, since 40 chips are hard to check, and a table can add all that a search finds.
- **extra/sortable,** because nothing is put in order by hand. The findings' order is fixed, so that it doesn't show which were written first.
- **extra/tree_view,** because a source's cards are all meant to be read, and not folded away.

## Putting it online
Stet's pages are experimental, and `stet doc KNOWN.pages` lists their known bugs.

For a hosting service, run `stet release --verify --target x86_64-linux-gnu` and then `stet deploy docker`, which adds a Dockerfile and out/backup. Ship everything in out/, and give it these settings. `stet doc DEPLOY BACKUPS` has the rest.
- HOST=0.0.0.0 serves other machines, and PORT is 8080 by default. HOSTS lists the names that people call it by, separated by commas, such as notes.example.com or a router's nas.lan or nas.fritz.box. The server refuses any other, apart from an address or a local name such as localhost.
- STET_BEHIND_PROXY=https says that a proxy in front of it handles TLS. With no proxy, as on a local network, set it to `none`. Passwords and cookies then travel unencrypted.
- DATA is the folder that it saves in, which has to be on a disk that lasts. After the first start, set DATA_THERE=1, so that it won't start empty if that disk is missing. Back it up with `out/backup --from FOLDER --to NEW_FOLDER`, and never with cp. A release from before there were follow-ups won't start on data that this one has saved, so back up before you upgrade.
- ADMIN_EMAIL and ADMIN_PASSWORD add an admin. Use an address that's yours, since its mail can reset the password. If no admin can sign in, a new address adds another.
- SMTP is the mail relay's HOST:PORT, and SMTP_LOGIN is user:password@HOST if it needs a login. MAIL_FROM is the sender's address, and SITE_URL is where a mail's links lead.
