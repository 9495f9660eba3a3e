# Notes

## Open questions
None.

## Rules that must always hold
Who may do what:
- A visitor sees nothing. People join only by the registrar's invitation.
- A teacher sees the timetable, the applicants and who is on each coming panel, and their own seats on appeals. They take, move and give up their own places, mark their own busy times and declare the families that they know.
- The registrar also sees the grid, the declarations, the alerts and the appeals. Only she changes the staff, their caps, the timetable, the applicants with their families and their panels, the appeals and their seats, or someone else's place. She is held to the same rules as a teacher when she does.

Places:
- A sign-up succeeds exactly when the person is eligible, free and under their cap, the place is open, and an appeal chair and one colleague would still be left uninvolved.
  - *Eligible:* they're on the roster and have declared no family on the panel. A chair is senior, and a subject interviewer teaches the panel's subject. Anyone may observe.
  - *Free:* they have no other place, no seat on an appeal and no busy time that overlaps the panel, and aren't standing in on one that does. Back to back is fine.
  - *Open:* nobody holds the place, and the panel hasn't begun.
  - *Uninvolved:* on the roster, never sat on the panel, holds no place on it and has declared none of its families. An appeal chair is senior. Caps and busy times don't limit the reserve.
- The reserve is kept for each group, so knowing one family on a panel rules someone out of its whole reserve. An observer is involved.
- No invented teacher is left in a reserve once the round is cleared.
- When two people click together, one goes first, and the other is judged by what's left.
- No place has two holders, nobody holds two places at once, and nobody is over their cap.
- Nobody holds a place on a coming panel that they aren't qualified for.
- A refused move keeps the original place.
- A key gives or releases only the place that was chosen, however quickly it's pressed.
- Whoever has sat on a panel is barred from its applicants' appeals until the round is cleared.

Moving a child:
- A moved child is in exactly one group, of at most 12, even when two moves are made together.
- A move changes nobody's places, load or declarations, and a refused one changes nothing at all.

Appeals:
- A child has at most one appeal, and only once their panel has sat and ended. That panel can't be given a new date while the appeal stands.
- A hearing has two seats, its chair and a colleague. An appointment succeeds exactly when the seat is empty, the hearing hasn't begun or changed since it was shown, and the person is qualified, impartial, free and not needed for the chair.
  - *Qualified:* they're on the roster, senior if they're to chair, and not in the other seat.
  - *Impartial:* they never sat or stood in on the child's panel, and haven't declared the child's family. Knowing another family in the group doesn't matter.
  - *Free:* as for a panel.
  - *Needed for the chair:* the only impartial senior on the roster, free or not, can't be the colleague while the chair is empty.
- Nobody holds a seat on the appeal of a child whom they've interviewed or whose family they've declared, even when two people click together. A declaration, a merge or a stand-in's record goes through and empties the seat, even after the hearing.
- Nobody's seat overlaps another of their seats, one of their places or one of their busy times.
- Nobody holds a seat on a coming hearing that they aren't qualified for.
- No teacher learns of an appeal that they haven't been appointed to, or who has the other seat on their own.

Declarations:
- Declaring a connection always succeeds, even if it leaves a panel or an appeal short.
- Nobody holds a place on a panel that interviews a family they have declared. Declaring after the panel has begun still releases the place, and they stay barred.
- A merge never loses a connection that someone declared, never credits one to someone who declared neither family, and leaves nobody holding a place with a family they know.
- Declaring after a panel has begun never lets anyone take more places than their cap.
- Declaring never frees a part of someone's cap that they sat in, or uses up one that they didn't.
- The registrar is alerted whenever a declaration empties a place or leaves an appeal short, and whenever someone loses a seat by no longer being impartial. That alert names the person, the child and the seat.
- An alert stays until she dismisses it or clears the round.
- Only the registrar and the declarer can see a declaration, before a merge and after it. A refusal for the reserve, or an emptied place, may hint at one, but nothing names a declarer or a family to a colleague.
- The server's log may show which account declared and when, but never the family or the note.

## Other rules
- A cap covers the whole round, including panels that have sat. A place that a declaration or a merge releases goes on counting only if its holder sat in it and has held it ever since. It then counts until the round is cleared, even if the declaration is struck out.
  - Moving to another place on the same panel is giving one up and taking another.
  - Older saved rounds don't record who only stood in, or who left and came back. A place that such a person already held when the server was upgraded is taken to have been sat in.
- A place on a panel that has sat and been put off counts while it's held. Giving it up, or losing it to the new date, frees that part of the cap.
- Seats don't count toward a cap, aren't limited by one, and don't take anyone out of a reserve.
- Once a panel has begun, nobody takes, moves or gives up a place on it, and it gets no more applicants. It leaves the teachers' list of panels.
- The registrar can record a stand-in on a panel that has begun, or that has sat and been given a new date. That bars them from its appeals for good, and doesn't count toward their cap. It's never refused for a clash, and takes away no place, and no seat on another panel's appeals.
- A stand-in who is recorded on a panel that has begun isn't free during it, until it's given a new date.
- A panel has sat if anyone was on it once it had begun. It then can't be deleted, or gain or lose an applicant. It can be given a new date, and those who were on it stay barred.
- Giving a new date to a panel that has begun releases anyone who isn't free then, or is no longer qualified for it. A coming panel's new time is refused if a member isn't free then. Standing in on another panel counts for both, but stops no edit that keeps the time.
- In Move, the focus starts on the first place, and nobody else's change moves it to another. If its place goes, the dialog says so, and Enter changes nothing until another is chosen, even if that place comes back.
- The grid's C, S, O and X, and Undo, take effect in the order pressed, each on the cell where it was pressed, as if she had waited between them. One that's refused says why, and doesn't stop those after it.
- If the panel or the person under the grid's cursor leaves the grid, the keys that change places say so, and do nothing until she chooses another cell.
- While a group's appeals are short, every sign-up for its panel is refused.
- A sign-up or a move is turned back if the panel's details have changed since they were shown. So is a strike-out if the declaration has been made anew or its family has been in a merge, and clearing a round if a panel or an applicant has been added.
- Any other edit to a profile, a panel or a group is refused if it would make a held place or seat break a rule, and so is a busy time over one's own place or seat. An edit that only leaves an appeal short goes through.
- Apart from a merge, or a stand-in who loses a seat, the registrar's own edits raise no alert. The top of her grid names every short panel, and counts the hearings that need people or rehearing.
- A colleague who becomes the only impartial senior keeps their seat. While the chair is empty, the Appeals page then says that nobody would qualify for it.
- A hearing has a room, and is set for a future time. Rooms aren't checked for clashes.
- A coming hearing keeps its members when it's moved, and the move is refused if one isn't free then. Changing just its room is never refused for that.
- Once a hearing has begun, it can only be given a new date, with any room, which empties both seats and keeps no record of who heard it. Until then, it needs rehearing if a seat is empty.
- A panel that nobody was on hasn't sat, so its children can't appeal until a stand-in is recorded.
- An appointment or a withdrawal is turned back if the hearing's room or time has changed since it was shown. Emptying a seat is turned back if its holder has.
- If nobody could take a seat, the page says whether anyone would qualify at another time. That leaves out whoever has the other seat, unless the hearing has begun.
- Whether a panel or a hearing has begun goes by the server's clock, which is trusted. Setting that back by over a minute can reopen either, and whoever then gives up a place isn't barred.
- A group has up to 12 applicants, and a child is in only one. Children with the same surname and parents are one family. Names are compared by their letters and digits, so capitals, spaces and punctuation don't count, but accents do. The letters i, I, ı and İ are one.
  - Families that were saved apart stay apart until she merges them. A typed name goes to the one that's spelt exactly so, or else to one that has ı and İ in the same places, or else to the oldest.
  - If two children were saved in one family under first names that now count as the same, neither can be moved until the other is removed.
- The registrar can move a child from one coming panel to another, whatever their subjects. She chooses from the other coming panels, earliest first, each with its day, time, subject and number of children.
  - The child goes last in the new group, with the same name and family. Siblings stay where they are, and the old panel stays even if it's empty.
  - It's refused if the new group has 12 children, if either panel has begun or has sat, even if it has since been put off, or if someone with a place on the new one has declared the family. A shortage never stops it.
  - It's turned back if the child is no longer on the old panel, or the new panel's details have changed since they were shown. Its number of children isn't one of those details.
  - Removing a child is turned back if they've been moved to another panel since they were shown.
- Correcting a family to another's surname and parents merges them, once the registrar has seen both families' children and confirmed. It can't be undone.
  - She can also correct or merge a declared family that has no applicant left.
  - The other family's spelling stays, and every child stays on their panel, even one that has sat.
  - It's refused if the same first name is in both, and turned back if either family's names or children have changed since they were shown. A held place or a shortage never stops it.
  - Each declaration keeps its note and date. Whoever declared both keeps the earlier, or in a tie that of the family whose spelling stays.
  - Places are released, seats emptied and alerts raised as if each declarer had now declared the children who are new to them, in the order that they joined the staff.
  - Declaring the old family, from a screen that was opened before the merge, covers the merged one.
- A declaration may have a note of up to 500 characters. It's still saved when the store is too full for a teacher's other changes. Declaring again changes nothing. Only the registrar can strike one out, and that doesn't give back a place or a seat.
- Someone who has been invited counts as staff, and toward the reserve, before they first sign in. The first registrar starts off the roster.
- Disabling someone takes them off the roster and releases their coming places and seats. Enabling them doesn't put them back on it. Removing an invitation releases those too, and is refused if they've sat on a panel or hold a seat on a hearing that has begun.
- Clearing a round deletes its panels, families, appeals, declarations and alerts, and removes the sample's teachers with their accounts, even those who have been signed in as, edited or made registrars. They're known by their addresses.
  - A registrar who is one of them and clears the round herself keeps her account that time, and comes off the roster. Loading the sample again doesn't put her back on it.
- The sample loads only into an empty round.
