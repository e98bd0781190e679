# Notes

## Open questions
SPEC.md leaves these open. Each has the answer that the relay gives today.

1. **Which conflicts are refused, and which need a chaperone?** Someone who knows of a deal is
   refused a colleague who trades a company that the deal restricts. A chaperone is enough if that
   colleague has been brought in on the deal. A chaperone is also needed for a colleague who isn't
   in on it, and trades another company of the same family, such as the parent or a sister.
2. **A refusal is itself a hint.** It names no deal, company or person, but a trader who covers one
   company can guess why a banker is out of reach. No relay that refuses calls can hide that. To
   make fishing hard, only people who are signed in can be called, calls are paced, and reviewers
   are told of each refusal.
3. **How long is "afterward"?** Someone who's been brought in stays restricted until a reviewer
   closes the deal. There's no way to take one person off a deal, even after a mistake, since
   nobody can forget what they were told.
4. **Should conversations be kept?** They aren't. Only records and decisions are saved.

## Rules that must always hold
1. Nobody who knows of a deal shares a room with a colleague who trades its company and hasn't been
   brought in.
2. No line crosses a room that needs a chaperone while none is present.
3. A restriction on a company also covers its subsidiaries, however far down.
4. Once a reviewer has been told that someone is brought in, or that any other record is entered,
   every open room has been judged by it, and no crash makes the relay forget it.
5. The relay never tells staff which deal, company or record is behind a decision.
6. Reviewers can see the exact records behind each decision, as they stood when it was made.
7. A line reaches the others in its room, and nobody else.
