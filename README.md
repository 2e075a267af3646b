# Back Up the Finding

A web app for training factory auditors. A lead auditor writes an invented clothing factory as evidence cards, and privately notes which findings each card supports. Trainees choose findings and cite cards for them. When the case closes, each finding is marked corroborated, resting on one source or unsupported, and everyone sees what they overlooked and how the class did.

    ADMIN_EMAIL=you@example.com ADMIN_PASSWORD=a-long-password stet run --watch

Open http://127.0.0.1:8081, sign in with those, and press **Load a sample case** and then **Open to trainees**. To be a trainee, create an account in a private window, with the code that the server prints. An admin makes people lead auditors on the People screen, and can demote or disable any other admin. It needs Node 22.15 or later.

[NOTES.md](NOTES.md) has the rules, and the questions that the brief left open.

## What's proved
`stet prove` shows these for every input.
- **Marking** (src/marking.stet). Each finding that a trainee chose is corroborated exactly when cited cards that support it come from two different sources, unsupported exactly when no cited card supports it, and otherwise rests on one source. The overlooked findings are exactly the well-supported ones that weren't chosen. Cards from one source never earn credit, and citing more never loses it. Handing the right notes and report to the marking, and drawing its answer, are only tested.
- **Changes** (src/rules.stet). Only a lead or an admin starts a case. Nobody else changes it, except that its deadline, or an admin who isn't taking part, may close it. Its briefing, file and notes change only while it's a draft, it isn't made a draft again once someone has started, and once closed it never changes. Only its author changes a report, on someone else's open case, before the deadline and while it isn't handed in.
- **Secrets** (src/access.stet). Apart from the rules above, only two functions can look inside saved notes and reports. Before closing, they give the notes only to the case's lead, and a report only to its author. Afterward they give them only to the lead and those who took part. That doesn't cover a copy that's saved or sent on, so src/secrets.tests also checks that an outsider's replies are the same whatever the notes or a report say.

## What's only tested
- That allowed things work. The proofs about changes and secrets would also hold for a server that refused everything.
- That a report keeps to its case's cards and limit, and that every card has a source. Both are also checked on every save.
- That a draft is hidden, that a case does close at its deadline, and accounts and roles.
- The whole page. Its tests read back each figure, list and drawing, and try stale screens and lost replies. Others try races, crashes and restarts, and test/largest_case.sh runs the largest case through the built server.

## Working on it

    stet test           # checks the code and runs its tests. With --scripts, those in test/ too, which need Python 3
    stet prove          # proves the claims
    stet accept         # records the saved types, after they change
    stet release        # writes a release of the server, with the page in it, to out/

src/ is the server, site/ is the page, and share/ has the types that both use. Start with share/case_file.stet, src/marking.stet and src/access.stet, and then site/src/case_screen.stet.

The page uses Stet's look, data tables, dialogs, menus, tabs, toasts and tooltips. It leaves these parts:
- **extra/panes,** because the evidence scrolls with the page, and a phone shows one side at a time.
- **combobox's MultiSelect,** because findings are sentences to read and tick beside a card, and a menu shows them all without typing.
- **extra/sortable,** because nothing is put in order by hand. The findings' order is fixed so that it gives nothing away.
- **extra/tree_view,** because a source's cards are all meant to be read, and not folded away.

## Putting it online
Stet's pages are experimental, and `stet doc KNOWN.pages` lists their known bugs.

For a hosting service, run `stet release --verify --target x86_64-linux-gnu` and then `stet deploy docker`, which adds a Dockerfile and out/backup. Ship everything in out/, and give it these settings. `stet doc DEPLOY BACKUPS` has the rest.
- HOST=0.0.0.0 serves other machines, and PORT is 8080 by default. HOSTS lists the names that people call it by, separated by commas, such as notes.example.com or a router's nas.lan or nas.fritz.box. The server refuses any other, apart from an address or a local name such as localhost.
- STET_BEHIND_PROXY=https says that a proxy in front of it handles TLS. With no proxy, as on a local network, set it to `none`. Passwords and cookies then travel unencrypted.
- DATA is the folder that it saves in, which has to be on a disk that lasts. After the first start, set DATA_THERE=1, so that it won't start empty if that disk is missing. Back it up with `out/backup --from FOLDER --to NEW_FOLDER`, and never with cp.
- ADMIN_EMAIL and ADMIN_PASSWORD add an admin. Use an address that's yours, since its mail can reset the password. If no admin can sign in, a new address adds another.
- SMTP is the mail relay's HOST:PORT, and SMTP_LOGIN is user:password@HOST if it needs a login. MAIL_FROM is the sender's address, and SITE_URL is where a mail's links lead.
