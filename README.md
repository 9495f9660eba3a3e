# Admissions Panel Roster

Staff sign up for admissions interview panels, while the roster keeps enough uninvolved colleagues in reserve to hear each group's appeals. Teachers take, move and give up places, mark when they're busy, and privately declare the families that they know. The registrar keeps the staff list and the timetable, moves children between panels, is alerted to shortages, works from a live grid of staff against panels, and arranges each appeal's hearing. [NOTES.md](NOTES.md) has the rules, and [REVIEWS.md](REVIEWS.md) what the reviews found.

## Trying it

    ADMIN_EMAIL=you@example.com ADMIN_PASSWORD=… stet run    # then open http://127.0.0.1:8080

Sign in with those details, as the registrar, and press **Load a sample school**. In the grid, the arrows move, C, S and O give out places, N finds the next person who could fill one, and ? lists the other keys. Under **Appeals**, one hearing is waiting for its two seats to be filled, and a second child could appeal. Tab reaches each seat, Enter opens it, and the arrows or a name's first letters choose someone. To give a child another day, open their panel under Timetable and choose **Move** beside them. Tab goes through the other panels, and Enter picks one. To mend a misspelt family, choose **Correct** beside a child under Timetable, or under Declarations if it has no applicant left. To see a teacher's side, choose **Send an invitation** beside them under Staff, and open the link that `stet run` prints. **Clear this round**, under Timetable, removes the sample, with all of its teachers and their accounts.

Children are one family if their surname and parents have the same letters and digits, in the same order. Capitals, spaces and punctuation don't count, and i, I, ı and İ are one letter, so Yılmaz, YILMAZ and Yilmaz are one family, as are Strauß and STRAUSS. These still make two, each of which has to be declared until you merge them with **Correct**:
- Any other accent, whether it's left off or spelt out, as in Müller, Muller and Mueller, or Çelik and Celik. Greek capitals that drop their accent do it too.
- Other words for the parents, or another order, as in "Pat and Jo", "Pat & Jo" and "Jo and Pat".
- Any other letters, as in Marsh and Marsch, or a look-alike from another alphabet.
- Two spellings that are already saved as two families, such as Yılmaz and YILMAZ.

Times are the school's own. Its zone is Europe/London, which is set in src/school_time.stet. A registrar can appoint others, who see every declaration too, and can demote or disable her.

## What's proved, and what's tested

The proofs are about what the server does with a request. These are only tested, for every rule below:
- **The pages.** That covers all that they show, and that a key or a click asks for what the person chose. So it covers where Move keeps the focus, and the order of the grid's keys.
- **Who is asking.** That covers signing in, passwords, and that the registrar's routes refuse teachers.
- **Requests that arrive together.** The proofs take them one after the other, as the store is meant to.
- **What's typed.** That covers days and times, matching names to a family, and which spellings count as the same name. A child is known by first name and family. If one family is saved under two spellings, the proofs see two families, and a declaration covers only one.
- **That a refusal gives the right reason.**
- **That clearing a round removes the sample's teachers,** and ends their access.

The rest of this section is proved, except where it says otherwise.

**Places**
- A sign-up succeeds exactly when the person is eligible, free and under their cap, the place is open, and an appeal chair and a colleague are left. It has to come from that person or a registrar, with the panel's present details. It fills that place and changes nothing else.
- Someone who is standing in, or has a seat on a hearing, isn't free at that time. It's only tested that a panel's new date frees its stand-ins, and that standing in counts against another panel's new time.
- Its holder or a registrar can give up a place exactly when its panel hasn't begun. That empties it, bars nobody and changes nothing else.
- Moving a place succeeds exactly when giving up and then signing up would, and has the same result.
- If any of these is refused, nothing changes.
- A group's reserve is exactly the uninvolved people on the roster, each listed once, with the senior ones as chairs. The group is reported as *short* exactly when its reserve has no chair, or nobody to sit with the chair.

**Declarations and alerts**
- Declaring a listed family, or one that has since been merged, is never refused, and saves nobody's word but the declarer's. A broken disk can still stop the save, as can the server's limit of 100,000 changes a day by one person. That a nearly full store doesn't was only tried by hand.
- It releases just their places on that family's panels, and empties just their seats on its appeals.
- A released place still counts toward their cap only if they sat in it and have held it ever since. Standing in isn't enough, and nor is having sat in a place that they then gave up. This leaves out loading the sample, and places that were already held on a put-off panel in an older saved round, which NOTES.md describes.
- A place that has been held since it was sat in does still count, even after its panel is given a new date. It's only tested that other changes to that panel, such as recording a stand-in, don't forget the sitting.
- If a new declaration empties a place or a seat, or leaves a group short, it raises an alert that lists each of those. A shortage is judged by the group's reserve, and not by a hearing's seats. So no alert is promised when the only senior left for a hearing's chair already has its other seat.
- Recording a stand-in empties just their seats on that panel's appeals. If they had any, an alert names them and lists each seat.
- A registrar can read every alert that's waiting. Copying it into her reply, and the child's name in it, are only tested.

**Merging two families**
- A merge succeeds exactly when both families are as they were shown, and no first name is in both. Otherwise nothing changes.
- Whoever declared either family has then declared the merged one, and nobody else has. Their note and date stay, and someone who declared both keeps the earlier.
- Just those people lose places and seats, and just on the two families' panels and appeals. A place that was sat in still counts, and every child stays on their panel.
- The alerts that a merge raises are only tested.

**Moving a child**
- A move succeeds exactly when all of these hold. The child is still on the old panel, and isn't entered twice. Neither panel has begun or sat. The new one is a different panel, is as it was shown and has fewer than 12 children. Nobody with a place on it has declared the family.
- The child is then listed just once, last in the new group. Every place, load, declaration and alert stays as it was, and a refused move changes nothing.
- Which panels are offered is only tested. So is the limit of 12 when a child is added.

**Appeals**
- An appeal can be lodged exactly when the child has none, their panel has sat and ended, and the hearing is in the future.
- The registrar can withdraw it, or take someone off it, exactly when the hearing hasn't begun.
- A coming hearing can be moved to any future time when its members are free, and keeps them. Its room alone can always be changed. One that has begun can be given any future time, which empties both seats. No other move succeeds.
- An appointment succeeds exactly when the hearing is as it was shown and hasn't begun, the seat is empty, and the person is qualified, impartial, free and not needed for the chair.
- None of these changes anything else. Turning back a move or a withdrawal from a stale page is only tested.
- A seat's candidates are exactly the people who could be appointed. The answer to whether anyone would qualify at another time is exact too.

**Privacy**
- A declaration's note is only read out for its declarer or a registrar, and an alert only for a registrar.
- Apart from who is on each panel, no reply to a teacher depends on a colleague's declarations or seats, or on an appeal that the teacher isn't on. The one exception is that a sign-up or a move may be refused for the reserve. That refusal names nobody, but where few colleagues are left, a teacher could work out who has declared.
- A place that a declaration releases on a coming panel looks like one that was given up. On a panel that has begun, it stays hidden until the panel is given a new date, but that's only tested. So is showing a teacher their own seats.
- Nothing checks what the timing of a change gives away.

**Rules that every change keeps**

src/rules.stet checks these before any change is saved, and each has a test that breaks it on purpose:
- Nobody is over their cap, holds two places at once, is on a panel with a family that they've declared, or is unqualified for a coming place.
- A place that a declaration has released after its holder sat in it goes on counting until the round is cleared.
- A place is only taken if it's open and leaves an appeal reserve.
- A panel that has sat keeps its applicants and the record of who met them until the round is cleared, and gets no more applicants. A child is in only one group.
- An appeal's panel has sat and ended. Nobody holds a seat on the appeal of a child whom they've interviewed or whose family they've declared, or is unqualified for a coming seat.
- Nobody's seat overlaps another of their seats, a place or a busy time.
- A teacher changes only what's their own, and nothing about an appeal but by losing their seat. People declare for themselves, and only the registrar strikes out or dismisses an alert.
- A declared family only goes by a merge, which takes its declarations along, or when the round is cleared.

It's proved that no change breaks those rules. It's also proved that whoever has met a panel's children stays on the staff list, and out of that panel's reserve, until the round is cleared. Those proofs have these limits:
- They leave out loading the fixed sample, which calls `skip_proof` and is only checked as it runs.
- They cover this build's changes, and not rows that another build saved.
- They trust the server's clock. If it's set back to before a panel began, its members can leave without being barred. If it's set back to before an appeal's panel ended, the rules on that panel and on impartial seats aren't enforced until it has caught up.
- An edit to a profile or a panel keeps the rules because it checks its own result on every call, and refuses. That the first registrar is added as a registrar is checked at run time too.
- That a fair edit by the registrar, or a fair busy time, is accepted and saved is only tested. For deleting a panel, removing an applicant and recording a stand-in, it's proved exactly when the request is refused.
- It's proved that editing a coming panel takes nobody's place away. Who loses theirs when a begun panel is given a new date is only tested.
- A cap is proved of the places that someone holds, and those that a declaration or a merge released after they sat in them. That leaves out standing in, and a place that's given up or lost once its panel has a new date.

The tests also compare the server with a plain model of the brief, on generated weeks that include busy times, stand-ins, strike-outs, merges, children's moves, appeals and the registrar's edits. They try races, stale screens, keys that outrun the server, lost replies, crashes and direct calls by the wrong person. test/large_school.py runs 100 staff, 100 panels, competing moves of children and 240 appeals through the built server. They need Node 22.15 or later, and Python 3.9 or later.

    stet prove --thorough && stet test --thorough --scripts

## Finding your way

Start at src/state.stet, which has the saved data and names its parts. Of those, placing.stet, reserve.stet, declaring.stet and merging.stet make the decisions about places, lodging.stet, appointing.stet and recusing.stet those about appeals, and access.stet says who may see what. src/applicants.stet adds, moves and removes children. src/routes.stet lists the files that the screens in site/src/ call. brief.stet, outcomes.stet and promises.stet state what's proved, apart from the code, and privacy.stet proves that declarations and appeals stay hidden.

The lists are Stet's extra/data_table. The grid uses its search and its rules for moving among cells, but draws its own markup, since extra/data_table/grid has no slots for column headings or a footer, and takes typed letters as edits. The pane beside the grid has a fixed width, so it needs no divider. A child's Move opens a dialog with a button for each panel, as a teacher's does. A menu would close before a refusal came. A combobox has one handler for all its options, and here each row has to notice a change to its own panel.

## Putting it online
Stet's pages are experimental, and `stet doc KNOWN.pages` lists their known bugs.

For a hosting service, run `stet release --verify --target x86_64-linux-gnu` and then `stet deploy docker`, which adds a Dockerfile and out/backup. Ship everything in out/, and give it these settings. `stet doc DEPLOY BACKUPS` has the rest.
- HOST=0.0.0.0 serves other machines, and PORT is 8080 by default. HOSTS lists the names that people call it by, separated by commas, such as notes.example.com or a router's nas.lan or nas.fritz.box. The server refuses any other, apart from an address or a local name such as localhost.
- STET_BEHIND_PROXY=https says that a proxy in front of it handles TLS. With no proxy, as on a local network, set it to `none`. Passwords and cookies then travel unencrypted.
- DATA is the folder that it saves in, which has to be on a disk that lasts. After the first start, set DATA_THERE=1, so that it won't start empty if that disk is missing. Back it up with `out/backup --from FOLDER --to NEW_FOLDER`, and never with cp.
- ADMIN_EMAIL and ADMIN_PASSWORD add the registrar. Use an address that's yours, since its mail can reset the password. If no registrar can sign in, a new address adds another.
- SMTP is the mail relay's HOST:PORT, and SMTP_LOGIN is user:password@HOST if it needs a login. MAIL_FROM is the sender's address, and SITE_URL is where a mail's links lead. On your own machine, SMTP=log prints each mail instead.

Keep the server's log as private as its data. It shows which account made a declaration and when, though never the family or the note.
