# Notes

## Rules that must always hold
1. Nobody on the staff who knows of a deal shares a room with a colleague who trades its company, or
   a subsidiary however far down, and hasn't been brought in.
2. Nobody who has coverage in force can sign in as a reviewer, so no trader ever chaperones a room
   or reads a deal.
3. A line reaches the others in its room, and nobody else. None crosses a room that needs a chaperone
   while none is present.
4. Once a reviewer has been told that someone is brought in, or that any other record is entered,
   every open room that it bears on has been judged by it, and no crash makes the relay forget it.
   Rooms that a record doesn't bear on never keep it from being entered.
5. The relay never tells staff which deal, company or record is behind a decision, or that a call was
   read, queued or reviewed. Two banks whose verdicts are the same send their staff the same replies
   and notices, in the same order.
6. Reviewers can see the exact records behind each decision, as they stood when it was made.
7. Nobody with coverage or an open deal drops off the list, unless the operator names them as having
   left.
8. A relay that has started with a list and settings starts again with the same ones, whatever was
   entered, said or reviewed meanwhile.
9. Every line that anyone was sent, or that got `OK`, is in its transcript exactly once, in the order
   heard, with just those it was sent to. No crash or command changes or removes an entry.
10. Nobody clears a conversation that they took part in, and a cleared one gains no more lines.
11. A recap gives the speaker and text of each line that its reader said or was sent, exactly as
    said, once, in the order heard. That holds even if they were then a chaperone, or a later record
    closed the room as refused. It has no other line, so none from after they left the call. Asking
    for one changes nothing, and nobody else is sent anything because of it.
12. When there's no more space for lines, whether staff or chaperones used it up, reviewers can still
    enter records, and anyone can leave.
13. Years of talk don't fill the relay's memory or slow it.
14. Someone who has read all that they were sent isn't slow, and isn't turned away because others are
    behind. Nobody's notices are dropped.
15. The end of a session takes that person out of their rooms, and never leaves others unable to talk.

## Other rules that a user would notice
These are the ones that neither SPEC.md nor README.md gives.

**Records**
- Advising and being brought in restrict a person in the same way, and differ only on the record.
  The relay doesn't tell that person, so the reviewer has to.
- Someone who's on a deal stays restricted until a reviewer closes it. There's no way to take one
  person off a deal, even after a mistake, since nobody can forget what they were told.
- Someone who knows of a deal and trades its company may still talk to people who do neither.
- A closed deal's name can't be used again.
- A company has one parent, so a joint venture is restricted through only one. To move a company,
  disown it first, and until the new `OWNS` neither parent's deals cover it.

**Calls and rooms**
- A call has no ringing: those who are called are in the room at once, and may leave it. A room
  closes when fewer than two of its members are left.
- Reviewers can't call or be called, and a room has at most one. A chaperone hears every line, may
  speak, and may stay if the room becomes free.
- A room that's judged again and refused closes for all of its members, even if it has a chaperone.
- A rejected request changes nothing, except that a refused call is saved as a decision. So a line
  that's said while a room waits isn't kept for later.
- A call to someone who is offline or slow, or over a limit, still counts toward the 60 a minute.
- Rooms that a caller has left count toward their 100 until the others leave, so that nobody can
  flood colleagues with rooms. Someone who sets up calls for others can run out.
- A restart ends all rooms, and saves no decision for that.

**Decisions**
- A decision's grounds are the records of the conflicts that call for its verdict. So a refusal
  leaves out those that would only need a chaperone, and a free call has none.
- Judging a room again saves a decision only if the verdict or its grounds have changed.
- If the decision that follows a member's leaving can't be saved, the room keeps its old verdict,
  which is never the laxer one, until it's next judged. That's tried after any record but `COMPANY`,
  `COVERS` and `UNCOVERS`, and by any record that bears on the room.

**Lines**
- A line or a note can't hold control characters, or marks that change the direction of text.
- A line's listeners are the others in the room when it's accepted. One whose connection then ends
  before the line reaches them is still listed, and counts as having been sent it.
- A line that gets `ERR unconfirmed` may be in the transcript. If so, it's in its speaker's and its
  listeners' recaps too, since the relay can't tell it from the rest.
- A recap's rows are numbered with no gaps, so its numbers needn't match the transcript's, or a
  colleague's.

**Sessions**
- A person may have several tokens, all with the same role, but has one session. Signing in again
  ends the earlier one, and waits until the rooms that they were in have been judged again. If they
  were in 50 or more, a sign-in that fails partway may have taken them out of some.
- While a departure can't be saved, lines and calls get `ERR unavailable`. Records, `JOIN` and
  `LEAVE` are still tried, and count that person as still in their rooms.
- A client has 30 seconds and one try to sign in. One that reads nothing for 30 seconds while it's
  being written to is disconnected.
- A chaperone is disconnected 2 minutes after their last request, even if their client is still
  taking in what it was sent. So lines can cross for that long after one has walked away or lost the
  network.
- If memory runs out only once a request's change is being written, the connection ends with no
  reply, since the change may yet take effect.
