# Notes

## Open questions
SPEC.md leaves these open. Each has the answer that the relay gives today.

1. **Which conflicts are refused, and which need a chaperone?** Someone who knows of a deal is
   refused a colleague who trades a company that the deal restricts. A chaperone is enough if that
   colleague has been brought in on the deal. A chaperone is also needed for a colleague who isn't
   in on it, and trades another company of the same family, such as the parent or a sister.
2. **A refusal is itself a hint.** It names no deal, company or person, but a trader who covers one
   company can guess why a banker is out of reach. No relay that refuses calls can hide that. To
   make fishing hard, only people who are signed in can be called, calls are paced, and reviewers
   are told of each refusal. Timing can hint too: a call with more records behind it takes longer to
   judge, and `LEAVE` waits for the disk if it changes a room's grounds. The relay doesn't hide that. For a
   trader of 2,000 companies, a free call takes about 2 ms if the other person is on any deal and
   1 ms if not, and no reviewer is told of such a call.
3. **How long is "afterward"?** Someone who's been brought in stays restricted until a reviewer
   closes the deal. There's no way to take one person off a deal, even after a mistake, since
   nobody can forget what they were told.
4. **Should conversations be kept?** They aren't. Only records and decisions are saved, so nor is
   who chaperoned a room.
5. **Should the list of people be checked against the records?** It isn't. Someone who is renamed
   loses their deals and coverage without warning, and can call anyone. A trader who is made a
   reviewer keeps their coverage, sees every deal, and can chaperone a room about a company that
   they trade. A reviewer who is made a trader counts as knowing no deal. The relay could refuse to
   start in the first two cases, but then nobody could leave the list while on an open deal.
6. **Is a chaperone present for 2 minutes after their last request?** Yes, so lines can cross for
   that long after one has walked away or lost the network.
7. **Can a company have two parents?** No, so a joint venture is restricted through only one. To
   move a company, disown it first, and until the new `OWNS` neither parent's deals cover it.
8. **Should rooms that a caller has left count toward their 100?** They do, until the others leave,
   so that nobody can flood colleagues with rooms. Someone who sets up calls for others can run out.
9. **Are the limits too generous?** At their edge, one record pauses all chat for many seconds
   (README.md has the times). Lower limits, or one on the rooms that a person is in, would cap that.

## Rules that must always hold
1. Nobody on the staff who knows of a deal shares a room with a colleague who trades its company and
   hasn't been brought in. That colleague can't be in the room as its chaperone either.
2. No line crosses a room that needs a chaperone while none is present.
3. A restriction on a company also covers its subsidiaries, however far down.
4. Once a reviewer has been told that someone is brought in, or that any other record is entered,
   every open room has been judged by it, and no crash makes the relay forget it.
5. The relay never tells staff which deal, company or record is behind a decision. Two banks whose
   verdicts are the same send their staff the same replies and notices, in the same order.
6. Reviewers can see the exact records behind each decision, as they stood when it was made.
7. A line reaches the others in its room, and nobody else.
8. Nobody who has coverage in force can sign in as a reviewer, so no trader ever chaperones a room
   or reads a deal.
9. Nobody with coverage or an open deal drops off the list, unless the operator names them as having
   left.
10. A relay that has started with a list and settings starts again with the same ones, whatever was
    entered meanwhile.

## Other rules that a user would notice
- A call has no ringing: those who are called are in the room at once, and may leave it. A room
  closes when fewer than two of its members are left.
- A line that's said while a room waits is rejected, and not kept for later.
- Reviewers can't call or be called, and can only join a room that's waiting, so a room has at most
  one. A chaperone hears every line, may speak, and may stay if the room becomes free.
- A room that's judged again and refused closes for all of its members, even if it has a chaperone.
- A room is also judged again when a member leaves. If that can't be saved, the room keeps its old
  verdict, which is never the laxer one, until it's next judged.
- Judging a room again saves a decision only if the verdict or its grounds have changed.
- A decision's grounds are the records of the conflicts that call for its verdict. So a refusal
  leaves out those that would only need a chaperone, and a free call has none.
- Advising and being brought in restrict a person in the same way, and differ only on the record.
  The relay doesn't tell that person, so the reviewer has to.
- Someone who knows of a deal and trades its company may still talk to people who do neither.
- Trading a parent doesn't count as trading its subsidiaries.
- A closed deal's name can't be used again.
- A rejected request changes nothing, except that a refused call is saved as a decision. A call to
  someone who is offline or slow, or over a limit, still counts toward the 60 a minute.
- A person has one session, and signing in again ends the earlier one. The end of a session takes
  them out of their rooms. A restart ends all rooms, and saves no decision for that.
- A client has 30 seconds and one try to sign in. One that reads nothing for 30 seconds while it's
  being written to is disconnected. So is a chaperone whose client is still taking in what it was
  sent 2 minutes after their last request.
- Nobody's notices are dropped. While someone is 1,000 behind, a call or a line to them gets
  `ERR slow`, and goes to nobody.
- A line can't hold control characters, or marks that change the direction of text.
- The list of people is read at startup. A person may have several tokens, all with the same role.
