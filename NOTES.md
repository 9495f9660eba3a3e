# Notes

A *place* is on an interview panel, and a *seat* is on an appeal's hearing. A panel has *begun* once its time has come, and has *sat* if anyone was on it then. It's *put off* if it's given a new date after it has begun.

## Open questions
None.

## Rules that must always hold
Who may do what:
- A visitor sees nothing. People join only by the registrar's invitation.
- A teacher sees the timetable, the applicants, who is on each coming panel, and their own seats. They take, move and give up their own places, mark their own busy times and declare the families that they know.
- The registrar also sees the grid, the declarations, the alerts and the appeals. Only she changes the staff, their caps, the timetable, the applicants and their families, the appeals and their seats, or someone else's place. She is held to the same rules as a teacher when she does.
- Only the registrar and the declarer can see a declaration, before a merge and after it. A refusal for the reserve, or an emptied place, may hint at one, but nothing names a declarer or a family to a colleague. The server's log never shows the family or the note.
- No teacher learns of an appeal that they haven't been appointed to, or who has the other seat on their own.

Places:
- A sign-up succeeds exactly when the person is eligible, free and under their cap, the place is open, and an appeal chair and one colleague would still be left uninvolved.
  - *Eligible:* they're on the roster and have declared no family on the panel. A chair is senior, and a subject interviewer teaches the panel's subject. Anyone may observe.
  - *Free:* they have no other place, no seat and no busy time that overlaps the panel, and aren't standing in on one that does. Back to back is fine.
  - *Open:* nobody holds the place, and the panel hasn't begun.
  - *Uninvolved:* they're on the roster, never sat on the panel, hold no place on it, even as its observer, and have declared none of its families. An appeal chair is senior. Caps, seats and busy times don't limit this reserve.
- When two people click together, one goes first, and the other is judged by what's left.
- No place has two holders, and nobody is over their cap.
- Nobody's places, seats and busy times overlap, apart from one busy time with another.
- Nobody holds a place on a coming panel, or a seat on a coming hearing, that they aren't qualified for.
- A refused move, of a place or of a child, changes nothing.
- A key gives or releases only the place that was chosen, however quickly it's pressed.
- Whoever has sat or stood in on a panel is barred from its applicants' appeals until the round is cleared.
- No invented teacher is left in a reserve once the round is cleared.

Children:
- A child is in exactly one group, of at most 12, even when two moves are made together.
- Moving a child changes nobody's places, load or declarations.

Appeals:
- A child has at most one appeal, and only once their panel has sat and ended. That panel can't be given a new date while the appeal stands.
- A hearing has two seats, its chair and a colleague. An appointment succeeds exactly when the seat is empty, the hearing hasn't begun or changed since it was shown, and the person is qualified, impartial, free and not needed for the chair.
  - *Qualified:* they're on the roster, senior if they're to chair, and not in the other seat.
  - *Impartial:* they never sat or stood in on the child's panel, and haven't declared the child's family. Knowing another family in the group doesn't matter.
  - *Free:* as for a panel.
  - *Needed for the chair:* the only impartial senior on the roster, free or not, can't be made the colleague while the chair is empty.
- Nobody holds a seat unless they're impartial. A declaration, a merge or a stand-in's record goes through and empties the seat, even after the hearing.

Declarations:
- Declaring a connection always succeeds, even if it leaves a panel or an appeal short, or the store is too full for a teacher's other changes.
- Nobody holds a place on a panel that interviews a family that they have declared, even one that has begun.
- A merge never loses a connection that someone declared, and never credits one to someone who declared neither family.
- A declaration or a merge never frees a part of someone's cap that they sat in, or uses up one that they didn't. So a place that it releases goes on counting just if its holder sat in it and has held it ever since. It then counts until the round is cleared, even if the declaration is struck out.
- The registrar is alerted whenever a declaration empties a place or leaves a group's appeals short, and whenever someone loses a seat by no longer being impartial. That alert names the person, the child and the seat. An alert stays until she dismisses it or clears the round.

## Other rules
Caps:
- A cap covers the whole round, and counts each place that's held, even on a panel that has sat. Seats and standing in don't count toward it, and aren't limited by it.
- Moving to another place on the same panel is giving one up and taking another, so the new place hasn't been sat in.
- Older saved rounds don't record who only stood in, or who left and came back. A place that such a person already held when the server was upgraded is taken to have been sat in.

Panels:
- Once a panel has begun, nobody takes, moves or gives up a place on it, it gets no more applicants, and it leaves the teachers' list. Once it has sat, it can't be deleted, or gain or lose an applicant, even if it's put off.
- A panel's new date is refused if it hasn't begun and a member isn't free then. If it has begun, it's put off instead. That releases anyone who isn't free then or is no longer qualified, and frees its own stand-ins. Either way, standing in on another panel counts as not being free, though it stops no edit that keeps the time.
- The registrar can record a stand-in on a panel that has begun, or that has sat and been put off. It's never refused for a clash, and takes away no place, and no seat on another panel's appeals. If the panel has begun, they aren't free while it sits. A panel that nobody was on hasn't sat until she does so.
- Any other edit to a profile, a panel or a group is refused if it would make a held place or seat break a rule, and so is a busy time over one's own place or seat. An edit that only leaves an appeal short goes through.
- Apart from a merge, or a stand-in who loses a seat, the registrar's own edits raise no alert. The top of her grid names every short panel, and counts the hearings that need people or rehearing.
- Someone can have up to 200 coming busy times.

Hearings:
- A hearing has a room, and is set for a future time. A coming one keeps its members when it's moved, and the move is refused if one isn't free then. Changing just its room is never refused for that.
- Once a hearing has begun, it can only be given a new date, with any room, which empties both seats and keeps no record of who heard it. Until then, it needs rehearing if a seat is empty.
- If nobody could take a seat, the page says whether anyone would qualify at another time. That leaves out whoever has the other seat, unless the hearing has begun. A colleague who becomes the only impartial senior keeps their seat.

Children and families:
- Children with the same surname and parents are one family, and a child is known by first name and family. Names are compared by their letters and digits, in order, so capitals, spaces and punctuation don't count, but accents do. Strauß is STRAUSS, and i, I, ı and İ are one letter.
  - Families that were saved apart stay apart until she merges them. A typed name goes to the one that's spelt exactly so, or else to one that has ı and İ in the same places, or else to the oldest.
  - If two children were saved in one family under first names that now count as the same, neither can be moved until the other is removed.
- The registrar can move a child from one coming panel to another, whatever their subjects. She chooses from the other coming panels, earliest first, each with its day, time, subject and number of children.
  - The child goes last in the new group. Siblings stay where they are, and the old panel stays even if it's empty.
  - It's refused if the new group is full, if either panel has begun or has sat, or if someone with a place on the new one has declared the family.
- Correcting a family to another's surname and parents merges them, once the registrar has seen both families' children and confirmed. It can't be undone. She can also correct or merge a declared family that has no applicant left.
  - The other family's spelling stays, and every child stays on their panel, even one that has sat.
  - It's refused if the same first name is in both. A held place or a shortage never stops it.
  - Each declaration keeps its note and date. Whoever declared both keeps the earlier, or in a tie that of the family whose spelling stays.
  - Places are released, seats emptied and alerts raised as if each declarer had now declared the children who are new to them, in the order that they joined the staff.
  - Declaring the old family, from a screen that was opened before the merge, covers the merged one.
- A declaration may have a note of up to 500 characters. Declaring again changes nothing. Only the registrar can strike one out, and that doesn't give back a place or a seat.

A request is turned back if what it rests on has changed since it was shown:
- For a sign-up, or a move of a place or a child, that's the new panel's details, which don't include its number of children.
- For moving or removing a child, it's which panel they're on.
- For a merge, it's either family's names or children.
- For a strike-out, it's that the declaration has been made anew, or its family has been in a merge.
- For an appointment or a withdrawal, it's the hearing's room or time. For emptying a seat, it's the holder.
- For clearing a round, it's that a panel or an applicant has been added.

The keyboard:
- In Move, the focus starts on the first choice, and nobody else's change moves it to another. If the place that has it goes, the dialog says so, and Enter changes nothing until another is chosen, even if that place comes back.
- The grid's C, S, O and X, and Undo, take effect in the order pressed, each on the cell where it was pressed, as if she had waited between them. One that's refused says why, and doesn't stop those after it.
- If the panel or the person under the grid's cursor leaves the grid, the keys that change places say so, and do nothing until she chooses another cell.

Staff and rounds:
- Someone who has been invited counts as staff, and toward the reserve, before they first sign in. The first registrar starts off the roster.
- Disabling someone takes them off the roster and releases their coming places and seats. Enabling them doesn't put them back on it. Removing an invitation releases those too, and is refused if they've sat on a panel or hold a seat on a hearing that has begun.
- Clearing a round deletes its panels, families, appeals, declarations and alerts. It removes the sample's teachers with their accounts, even those who have been signed in as, edited or made registrars. They're known by their addresses.
  - A registrar who is one of them and clears the round herself keeps her account that time, and comes off the roster. Loading the sample again doesn't put her back on it.
- The sample loads only into an empty round.
