# Notes

## Rules that must always hold
1. Nobody on the staff who knows of a deal shares a room with a colleague who trades its company and
   hasn't been brought in. That colleague can't be in the room as its chaperone either.
2. No line crosses a room that needs a chaperone while none is present.
3. A restriction on a company also covers its subsidiaries, however far down.
4. Once a reviewer has been told that someone is brought in, or that any other record is entered,
   every open room that it bears on has been judged by it, and no crash makes the relay forget it.
   Rooms that a record doesn't bear on never keep it from being entered.
5. The relay never tells staff which deal, company or record is behind a decision. Two banks whose
   verdicts are the same send their staff the same replies and notices, in the same order.
6. Reviewers can see the exact records behind each decision, as they stood when it was made.
7. A line reaches the others in its room, and nobody else.
8. Nobody who has coverage in force can sign in as a reviewer, so no trader ever chaperones a room
   or reads a deal.
9. Nobody with coverage or an open deal drops off the list, unless the operator names them as having
   left.
10. A relay that has started with a list and settings starts again with the same ones, whatever was
    entered, said or reviewed meanwhile.
11. Every line that anyone was sent, or that got `OK`, is in its transcript exactly once, in the
    order heard, with just those it was sent to. No crash or command changes or removes an entry.
12. Nobody clears a conversation that they took part in, and a cleared one gains no more lines.
13. Nothing sent to staff shows that a call was read, queued or reviewed.
14. When there's no more space for lines, reviewers can still enter records, and anyone can leave.
15. Years of talk don't fill the relay's memory or slow it.
16. A recap gives the speaker and text of each line that its reader said or was sent, exactly as
    said, once, in the order heard. It has no other line, so none from after they left the call.
17. `RECAP` changes nothing, and nobody else is sent anything because of it.
18. Someone who has read all that they were sent isn't slow, and isn't turned away because others are
    behind. Nobody's notices are dropped.
19. The end of a session takes that person out of their rooms, and never leaves others unable to talk.

## Other rules that a user would notice
- A call has no ringing: those who are called are in the room at once, and may leave it. A room
  closes when fewer than two of its members are left.
- A line that's said while a room waits is rejected, and not kept for later.
- Reviewers can't call or be called, and can only join a room that's waiting, so a room has at most
  one. A chaperone hears every line, may speak, and may stay if the room becomes free.
- A room that's judged again and refused closes for all of its members, even if it has a chaperone.
- A room is also judged again when a member leaves. If that can't be saved, the room keeps its old
  verdict, which is never the laxer one, until it's next judged. That's tried after any record but
  `COMPANY`, `COVERS` and `UNCOVERS`, and by any record that bears on the room.
- Judging a room again saves a decision only if the verdict or its grounds have changed.
- A decision's grounds are the records of the conflicts that call for its verdict. So a refusal
  leaves out those that would only need a chaperone, and a free call has none.
- Advising and being brought in restrict a person in the same way, and differ only on the record.
  The relay doesn't tell that person, so the reviewer has to.
- Someone who knows of a deal and trades its company may still talk to people who do neither.
- Trading a parent doesn't count as trading its subsidiaries.
- A closed deal's name can't be used again.
- A rejected request changes nothing, except that a refused call is saved as a decision. A call to
  someone who is offline or slow, or over a limit, still counts toward the 60 a minute.
- A request that memory can't hold gets `ERR unavailable`, and changes nothing. If memory runs out
  only once its change is being written, the connection ends, since the change may yet take effect.
- A person has one session, and signing in again ends the earlier one. The rooms that they were in
  are then judged again a few at a time, and the new sign-in waits for that. If they were in 50 or
  more, a sign-in that fails partway may have taken them out of some.
- A restart ends all rooms, and saves no decision for that.
- While a departure can't be saved, lines and calls get `ERR unavailable`. Records, `JOIN` and
  `LEAVE` are still tried, and count that person as still in their rooms.
- A client has 30 seconds and one try to sign in. One that reads nothing for 30 seconds while it's
  being written to is disconnected. So is a chaperone whose client is still taking in what it was
  sent 2 minutes after their last request.
- A chaperone is present for 2 minutes after their last request, so lines can cross for that long
  after one has walked away or lost the network.
- Someone who's been brought in stays restricted until a reviewer closes the deal. There's no way to
  take one person off a deal, even after a mistake, since nobody can forget what they were told.
- A line's listeners are the others in the room when it's accepted. One whose connection then ends
  before the line reaches them is still listed, and counts as having been sent it.
- A line that gets `ERR unconfirmed` brings nobody a notice, but may be in the transcript. If so,
  it's in its speaker's and its listeners' recaps too, since the relay can't tell it from the rest.
- A chaperone's lines run out of space when the staff's do, so that the reserve is left for records.
  `FLAG` and `CLEAR` then get `ERR unavailable` too.
- A recap's rows are numbered with no gaps, so that they show nothing of a review, or of a line that
  its reader wasn't sent. So its numbers needn't match the transcript's, or a colleague's.
- Later records don't take a line out of a recap, even if they closed its room as refused.
- A reviewer who has moved to the staff can recap the lines that they said or were sent as a
  chaperone.
- Someone who was in a room, but neither said nor was sent a line, took no part in its conversation.
  Nothing is saved about such a chaperone, and reading a transcript leaves no trace either.
- A banker who's on an open deal may be made a reviewer, if they have no coverage. They can then
  chaperone a trader of that deal's company, as can any reviewer, since they all see every deal.
- For the check on the list of people, a review counts as entering a record at that moment. So does
  saying or being sent a line as a chaperone. Reading doesn't.
- A company has one parent, so a joint venture is restricted through only one. To move a company,
  disown it first, and until the new `OWNS` neither parent's deals cover it.
- Rooms that a caller has left count toward their 100 until the others leave, so that nobody can
  flood colleagues with rooms. Someone who sets up calls for others can run out.
- A line or a note can't hold control characters, or marks that change the direction of text.
- The list of people is read at startup. A person may have several tokens, all with the same role.
- `--left ''` and `--left ann,` exit with 2, since an empty name isn't valid.
