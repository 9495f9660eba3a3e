# Reviews

Each review describes the commit that it names. The four bugs below have since been fixed. So have two of the points for the owner: the invented teacher who outlived a round, and the grid's keys acting on the first panel.

## 2027-01-08, of c81c2eb
I read the server, the page and the claims, and then ran the built server, with the page in Chromium. I tried:
- A stranger and a teacher on the registrar's routes, a demotion with a page open, Back after signing out, and two registrars demoting each other.
- Races for a place and for a group's last space, and a killed server.
- Double clicks, the grid's keys behind its dialogs, and dialogs and menus whose lists change while they're open.
- A merge during a child's move, hearings that begin with a page open, and loading and clearing the sample.
- Odd names and notes, the clock changes, and far dates.
- 150 staff, 300 panels and 1,200 children, where the grid opened in 6 s and a key took up to 0.6 s. With 100 staff and 100 panels, those were 2 s and 0.2 s.

I found two bugs. Below, Ann, Bo and Cy are senior, Di and Ed aren't, and all teach maths. Oak, Yew and Elm are coming maths panels, on successive days.

### Bugs

**1. A colleague's click can make Move give someone a place that they didn't choose.**
- *Input:* Di observes Oak, and Ed is its subject interviewer. Di presses Move beside Oak, and tabs to Elm's Observer button. Ed gives up his place. A second or two later, Di presses Enter.
- *Right answer:* Di observes Elm. She chose that place, it's still open, and nothing about Elm has changed.
- *What it did:* The focus jumped to Oak's Subject interviewer button, and Enter gave her that place, with the message "Moved to Oak, as subject interviewer." Her old place was then open to anyone.
- The same happens to the registrar, in the dialog that M opens on the grid.
- A sign-up does it too. With Di on Elm's Observer button, a colleague took Yew's interviewer place, and Enter made her Yew's observer.
- So does losing a race, where a refused move should keep the original place. Di was on Yew's only open place when a colleague took it. Enter moved her to Elm, with no refusal.

**2. A Turkish surname in capitals makes a second family, which the declaration doesn't cover.** This is much rarer.
- *Input:* Emre Yılmaz (parents Pat) is on Oak, and Ann declares that family. The registrar adds Ela YILMAZ (parents Pat) to Yew, by typing the names and not picking the family that's suggested. Ann signs up to chair Yew.
- *Right answer:* They're one family, and Ann is refused. NOTES.md says that capitals don't count, and YILMAZ is how Yılmaz is written in capitals.
- *What it did:* It listed two families, and Ann got the chair. It also let Emre YILMAZ be added to Elm while Emre Yılmaz was on Oak, though a child is in only one group. Strauß and STRAUSS were rightly matched.

### For the owner to decide
I saw each of these. Most look deliberate, but each could hurt someone.
- **A hearing can lose its last possible chair with no alert.** Ann chaired Ben's panel. Bo is the colleague on Ben's appeal, whose chair is empty, and Cy declares the family. Bo rightly keeps his seat, but no alert is raised, and the grid says "Every appeal can be heard" beside "1 hearing needs people". Only the Appeals page says that nobody would qualify.
- **An invented teacher can be a real round's only appeal chair.** README.md suggests signing in as a sample teacher, who then survives Clear this round and can only be disabled or taken off the roster. With Helen Ashworth left over, and Bo and Cy having declared the Marshes, Ann was allowed to chair Ben Marsh's panel, and no shortage showed.
- **A refusal can tell a teacher who declared.** With Ann chairing Oak, Bo could observe it. Once Cy had declared one of its families, he was refused for the reserve. If Bo knows that Cy is the only other senior, he knows who declared, and with one child on the panel, which family.
- **"Pat and Jo" and "Pat & Jo" are different parents.** Siblings who are entered like that are two families, with no warning, so each has to be declared.
- **Someone who has sat can win back that part of their cap.** Bo chaired Yew, which was then given a new date. He gave up the place, and his load went from 1 to 0.
- **The lists show no year.** A panel that's mistyped as 12 January 2072 is accepted, and is listed as "Tue 12 Jan", just as one in 2027 is.
- **If the panel under the grid's cursor is deleted from another tab, the keys act on the first panel.** X then released Bo's place there, though it did offer Undo.

## 2027-01-08, of e2c0cae
The code is the same as in the review above, so its two bugs are still open. I looked where it didn't, with the built server and the page in Chromium. I tried:
- Lost replies to a sign-up, a move and a new panel, declaring while offline, and a write that fails, followed by a restart.
- Data saved by the build of 521a8c9, restarts with another ADMIN_EMAIL, and, in a scene, a clock that's set back.
- Invitations that are repeated, disabled, removed or in other capitals, and clearing and reloading a sample whose teachers had been changed.
- A shared computer, a session that ends behind an open dialog, ten tabs, and what the log and a teacher's live updates give away.
- Enter held down, quick keys on the grid, two edits of one panel or profile, Back between panels, searches, sorting, other time zones and a phone's width.
- Stand-ins on panels that are put off, and 40 teachers making 1,600 requests to change things among 60 panels, all at once.

I found two small bugs. I didn't try a backup, a real mail relay or a proxy. The people and panels are as above.

### Bugs

**1. Declaring can use up a stand-in's cap, for a place that they never sat in.**
- *Input:* Di's cap is 1. Oak, which sees Ben Marsh, has begun, and the registrar records Di as a stand-in. Oak is then given a new date. Di, whose load is 0, signs up to observe it. Before that date, she declares the Marshes, and then asks to observe Yew.
- *Right answer:* Her load is 0 again, and she gets the place on Yew. NOTES.md says that standing in doesn't count toward a cap, and README.md calls it proved that a released place still counts "only if they had sat in it". NOTES.md's "after its holder has sat" is looser, and could be read either way.
- *What it did:* Her load stayed at 1, with "That includes 1 place released after you had sat", and Yew was refused with "You have reached the cap on places." Striking out the declaration didn't free it. With her cap raised, signing up and declaring again made her load 2, though she had only ever stood in once.

**2. The grid silently drops a key that quickly corrects the one before.**
- *Input:* With the cursor on Bo and Oak, where he has no place, the registrar presses C, and X 0.2 s later. Either the network takes 150 ms to answer, or the school has 100 staff and 100 panels.
- *Right answer:* Bo is made chair and then released, as he is when the keys are 0.35 s apart. Failing that, she's told that X did nothing.
- *What it did:* Bo stayed in the chair, with no message. Starting with Bo in the chair, O and then C left him as the observer, and X and then C left him off the panel. The grid did show each result. With 60 staff and 50 panels on a local server, no key was lost.

### For the owner to decide
I saw each of these too.
- **A child who misses their interview can't be seen by another panel.** Once Ada's panel had begun with its chair, moving her, removing her and adding her to Yew were all refused. All that's left is a new date for her whole group, or entering her under another spelling, which hides her from the rules.
- **Undo can't always put back a place that X released.** Yew's appeals were short when the registrar pressed X on Ed. It didn't ask first, and Undo was refused for the reserve, since a short group takes no sign-ups.
- **The grid can't record a stand-in who is off the roster.** They have no row until they're put on it. If she forgets to record them then, nothing bars them from that panel's appeals.
- **Two colleagues with the same name look alike on the Appeals page.** A seat's menu offered "Cy" and "Cy", with no subject or address.
- **A room can be booked twice with no warning,** as NOTES.md says. Two panels and a hearing were all accepted for the Hall at the same hour.
- **Setting the clock back can lift a bar,** as README.md says. Ten minutes into Oak, it was set back an hour. Ann, its chair, gave up her place, and was then listed as able to chair its appeals.

### The gate sometimes fails for no fault of the app
test/play.sh, which is the starter's and unchanged, sometimes ends with "screenshots.mjs stopped: Error: ENOTEMPTY: directory not empty, rmdir '…/browser-…/Default'". That's Stet's own script failing to delete Chromium's temporary profile, probably while Chromium still writes to it. It turned the gate red once, on a commit that changed only this file. Run by itself with `stet test --scripts --only play.sh`, it failed 1 time in 119 on an idle machine and 4 in 97 on a busy one, always with that error. So it doesn't come from test/large_school.py running beside it. I left the script as it is.
