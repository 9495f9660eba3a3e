# Admissions Panel Roster

At a selective school, anyone who interviews a child is barred from hearing that child's appeal, so the registrar can find out too late that she has used up every senior teacher. This web app lets staff sign up for interview panels, and refuses any sign-up that wouldn't leave a senior colleague and one other to hear that group's appeals. Those who are left are the group's *reserve*.

Teachers take, move and give up places on panels, mark when they're busy, and privately declare the families that they know. The registrar keeps the staff list and the timetable, works from a live grid of staff against panels, and fills the seats on each appeal's hearing. [SPEC.md](SPEC.md) is the owner's brief, and [NOTES.md](NOTES.md) has the rules.

## Trying it

Start the server from this folder. It saves what you do in data/.

    ADMIN_EMAIL=registrar@example.com ADMIN_PASSWORD=try-the-roster stet run

1. Open http://127.0.0.1:8080, and sign in as `registrar@example.com` with the password `try-the-roster`.
2. Press **Load a sample school**. The grid appears, and says that there are 12 places to fill.
3. Click the cell in Helen Ashworth's row and Hazel's column. The pane beside the grid lists who is left to hear Hazel's appeals, and four of them could be in the chair. Miriam Castellan isn't one, since she has declared a family on that panel.
4. Press **C** to make Helen the chair of Hazel. There are now 11 places to fill, and the pane shows that Grace Eze, Owen Duffy and Ravi Banerjee are left to chair its appeals.

Press **?** for the grid's other keys. There's more to try on the other pages:
- Under **Appeals**, a hearing is waiting for its two seats to be filled.
- Under **Timetable**, open a panel to move a child or to correct a family's names. **Clear this round** removes the sample and its teachers.
- Under **Staff**, send a teacher an invitation, and open the link that the server prints, to see their side. You can also make someone a registrar, who then sees every declaration, and can demote or disable you.

## Limits that a registrar could meet

- **A missed interview can't be rebooked.** Once a panel has sat, its children can't be moved or removed. You can only give the whole group a new date.
- **Dates are listed with no year,** so a panel that's mistyped as 2072 looks like one in 2027.
- **Undo can be refused.** It's a new sign-up, so it can't put back a place on a panel whose appeals are short.
- **One family can be entered as two,** and each then has to be declared until you merge them with **Correct**. Capitals, spaces and punctuation don't cause this, but Müller and Muller do, and so do "Pat and Jo" and "Pat & Jo".
- **A hearing can lose its last possible chair with no alert,** if the only senior who is left has its other seat. Only the Appeals page says so.
- **A refusal can hint at a declaration.** Where few colleagues are left, a teacher who is refused for the reserve could work out who has declared.
- **Someone who has sat can win back that part of their cap,** if the panel is put off and they give up or lose the place.
- **A stand-in who is off the roster has no row in the grid.** Put them on the roster to record them, or nothing bars them from those appeals.
- **Two colleagues with the same name look alike** on the Appeals page.
- **Rooms aren't checked for clashes.**
- **The server's clock is trusted.** Setting it back by over a minute can reopen a panel or a hearing, and whoever then gives up a place isn't barred.

## What's proved, and what's only tested

These are proved of the server, in the terms that NOTES.md defines:
- **Places.** A sign-up by that person or a registrar, for a panel that's as it was shown, succeeds exactly when they're eligible, free and under their cap, the place is open, and a reserve is left. A move succeeds exactly when giving up and then signing up would. A refusal changes nothing.
- **The reserve.** A group's reserve is exactly its uninvolved colleagues, and it's reported as short exactly when it lacks a chair or a colleague.
- **Declarations.** Declaring a listed family is never refused. It releases just the declarer's places and seats with that family, and never uses up their cap for a place that they didn't sit in. A new declaration raises an alert if it empties a place or a seat, or leaves a group short.
- **Families and children.** A merge keeps every connection that was declared, and invents none. A child who is moved ends up in just one group, of at most 12.
- **Appeals.** A child can only appeal once their panel has sat and ended. Someone can be appointed to an empty seat, on a coming hearing that's as it was shown, exactly when they're qualified, impartial, free and not needed for the chair.
- **Privacy.** No reply to a teacher depends on a colleague's declarations or seats, or on an appeal that they aren't on, except through who is on each panel and a refusal for the reserve.
- **Every change.** None puts anyone over their cap, in two places or seats at once, on a panel with a family that they've declared, or on the appeal of a child whom they've interviewed or declared. None lets a teacher change what isn't theirs. These rules are also checked before each change is saved.

The proofs have these limits:
- They take requests one at a time, and trust the clock and the store. A broken disk can still stop a save, as can the limit of 100,000 changes a day by one person.
- They don't cover loading the sample, which calls `skip_proof` and is only checked as it runs, or the rows that an earlier release saved.
- An edit to a profile or a panel keeps the rules because it's checked on every call, and refused if it wouldn't. The first registrar's role is checked as it runs too.
- Nothing checks what the timing of a change gives away.

These are only tested:
- The pages, and that a key or a click asks for what the person chose.
- Signing in, and that the registrar's routes refuse teachers.
- Requests that arrive together, lost replies and crashes.
- Reading days and times, and deciding which names are the same family or child.
- That a refusal gives the right reason, and that a fair edit or busy time is accepted.
- Who is released when a panel is put off, that a place which was sat in is remembered as such, and the limit of 12 when a child is added.
- The alerts that a merge raises, and that a teacher can't see a place emptied on a panel that has begun.
- That clearing a round removes the sample's teachers.

## Working on it

    stet prove --thorough && stet test --thorough --scripts

The tests include generated weeks, on which the server has to agree with a plain model of the brief, and a school of 100 staff and 100 panels on the built server. They need Node 22.15 or later, and Python 3.9 or later.

test/play.sh sometimes fails for no fault of the app, with `ENOTEMPTY: directory not empty, rmdir '…/Default'`. That's Stet's own script failing to delete Chromium's temporary profile, so run it again. A review saw it in 1 of 119 runs on an idle machine, and 4 of 97 on a busy one.

Start reading at src/state.stet, which has the saved data and lists its parts.

| For | See, in src/ |
|-|-|
| A panel and who has sat on it | panel.stet |
| Whether someone is free | diary.stet |
| Places and the reserve | placing.stet, loads.stet and reserve.stet |
| Declarations, merges and alerts | declaring.stet, merging.stet and alerting.stet |
| Appeals and their seats | lodging.stet, appointing.stet and recusing.stet |
| Who may see what | access.stet |
| The rules that every change is checked by | rules.stet |
| The exact words of what's proved | brief.stet, outcomes.stet, promises.stet and privacy.stet |
| The files that the screens in site/src/ call | routes.stet |
| The tests' small school | scene.tests |

The lists are Stet's extra/data_table. The grid uses its search and its rules for moving among cells, but draws its own markup, since extra/data_table/grid has no slots for column headings or a footer, and takes typed letters as edits. The pane beside the grid has a fixed width, so it needs no divider. A child's Move opens a dialog with a button for each panel, as a teacher's does. A menu would close before a refusal came. A combobox has one handler for all its options, and here each row has to notice a change to its own panel.

## Putting it online
Stet's pages are experimental, and `stet doc KNOWN.pages` lists their known bugs.

For a hosting service, run `stet release --verify --target x86_64-linux-gnu` and then `stet deploy docker`, which adds a Dockerfile and out/backup. Ship everything in out/, and give it these settings. `stet doc DEPLOY BACKUPS` has the rest.
- HOST=0.0.0.0 serves other machines, and PORT is 8080 by default. HOSTS lists the names that people call it by, separated by commas, such as notes.example.com or a router's nas.lan or nas.fritz.box. The server refuses any other, apart from an address or a local name such as localhost.
- STET_BEHIND_PROXY=https says that a proxy in front of it handles TLS. With no proxy, as on a local network, set it to `none`. Passwords and cookies then travel unencrypted.
- DATA is the folder that it saves in, which has to be on a disk that lasts. After the first start, set DATA_THERE=1, so that it won't start empty if that disk is missing. Back it up with `out/backup --from FOLDER --to NEW_FOLDER`, and never with cp.
- ADMIN_EMAIL and ADMIN_PASSWORD add the registrar. Use an address that's yours, since its mail can reset the password. If no registrar can sign in, a new address adds another.
- SMTP is the mail relay's HOST:PORT, and SMTP_LOGIN is user:password@HOST if it needs a login. MAIL_FROM is the sender's address, and SITE_URL is where a mail's links lead. On your own machine, SMTP=log prints each mail instead.

Times are the school's own. Its zone is Europe/London, which is set in src/school_time.stet.

Back up before you upgrade. A new release opens an earlier one's data, but the earlier one may not open it again afterwards.

Keep the server's log as private as its data. It shows which account made a declaration and when, though never the family or the note.
