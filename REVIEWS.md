# Reviews

## 2027-01-07, of commit 6ed1f6f
Two bugs, both seen on the built relay, and both about entering a record while many rooms are open.

### Bug 1. With enough rooms open, a crossing can't be entered, and the person goes on talking
**Input.** Start with `STET_MEMORY=128M`, the setting in README.md's table of costs.
1. rita enters the companies `acme`, `other` and `c0` to `c1999`, and then `DEAL falcon acme`,
   `DEAL kite other` and `COVERS cat acme`.
2. Bankers `b0` to `b299` each advise on `kite`. Traders `t0` to `t299` each cover all of `c0` to
   `c1999`. Each banker calls one trader, and gets `open`. These are README.md's 300 rooms, "each with
   its own trader", and the relay is using 61 MB.
3. ann's `CALL cat` gets `OK 301 open`.
4. rita sends `CROSS ann falcon`, and then ann sends `SAY 301 psst`.

**The right answer** is `OK` for rita, `* CLOSED 301 refused` for ann and cat, and `ERR missing` for
the line. SPEC.md has a crossing restrict the person, and README.md says that a new record that makes
sense is accepted unless it gets `ERR limit`. Everything here is within the limits, and none of the
other 300 rooms has anything to do with ann or falcon. At the very least, a request is due a reply.

**What it did.** rita's connection was reset, with no reply and no `BYE`. The same happened to the
next two reviewers who tried, and to one who sent `CLOSE falcon`. `PERSON ann` listed nothing. ann's
line got `OK`, and cat was sent `* LINE 301 ann psst`. The log said `task stopped: Memory`. So chat
goes on, while the crossing fails however often it's tried.

These also ended with a reset, and a line that got `OK`:

| `STET_MEMORY` | Open rooms | The crossing worked with |
|-|-|-|
| 128M | 1,500 as above, whose traders cover just 200 companies each | 1,200 rooms |
| 128M | 400 as in slow/large_change.py, which eight callers can open in a minute | 200 rooms |
| 1G | 4,000 as in slow/large_change.py | |

Without `STET_MEMORY`, on a machine with 24 GB, the first input works, and so do 8,000 rooms as in
slow/large_change.py. Those took 2.6 GB at most, and one crossing took 96 s.

### Bug 2. Loading a family tree takes minutes while unrelated rooms are open
**Input.** Have 300 rooms open as in bug 1, but with traders of 200 companies each, and no
`STET_MEMORY`. rita adds `newco` and `n0` to `n9999`, and then sends `OWNS newco n0` to
`OWNS newco n9999` on one connection. No deal or coverage names any of those companies.

**The right answer** is 10,000 `OK`s in a few seconds. The 10,000 `COMPANY` records took 2.7 s, and
as many `OWNS` took 3.4 s once the rooms had closed.

**What it did.** It took 268 s. The answers were right, and other people's lines took about 24 ms
meanwhile. README.md gives the pause for one record, and doesn't say that every link of a tree pays it.

### For the owner to decide
README.md or NOTES.md names each of these, so they look deliberate. I saw each, and each could hurt.
1. **A reviewer who has only read can join the staff with no restriction.** tom read `RECORDS`, was
   moved to the staff, and got `open` to a trader of the open deal's subsidiary.
2. **A renamed person starts clean.** With `--left ann`, anne got `open` to a trader whom ann was
   refused. sam, renamed samuel, cleared a call that he had chaperoned. And `PERSON` with a misspelled
   name gets `OK 0`, so a slip in step 2 of renaming looks as if there's nothing to copy.
3. **A name that's given to someone new gives them the earlier person's recaps,** even of chaperoned
   calls. Only the name is compared.
4. **A mistyped `--data` connects everyone,** with just a warning in the log, unless `DATA_THERE=1`
   is set. With it, the relay exits with 2.
5. **Moving a company drops its wall for a moment.** Between `DISOWNS` and `OWNS`, a refused pair got
   `open`, and a line crossed. The call was queued afterward. A second parent gets `ERR owned`, so a
   joint venture is never covered through both.
6. **Lines cross for 120 s after a chaperone falls silent.**
7. **A banker on an open deal, once made a reviewer, can chaperone traders of that deal's company.**
8. **Timing shows whether a colleague is on a deal.** A trader of 2,000 companies got `open` in 1.8 ms
   from one who was, and in 0.9 ms from one who wasn't, and no reviewer is told of such calls.

### Tried, with nothing found
- 200,000 random requests against a separate model, with new sign-ins, kills and shutdowns. It
  compared verdicts, grounds, who heard what, transcripts, recaps and their pages, talks and the queue.
- Odd text, lines that look like notices or replies, the longest line, CRLF, a request that's cut
  short, numbers up to 2^63, the wrong role, and the 61st call in a minute.
- Lists of people with odd roles or a repeated token, and one reached through a link.
- A listener's requests while 12 people talk to her at once.
- Writes that fail and then work again, with a chaperone leaving meanwhile. A second relay on the same
  data, the data removed while in use, and a restart after records had filled the memory.
- Each data file removed, emptied, halved or with a bit flipped. The relay refused to start, gave
  `ERR unavailable` or had all of its data. A journal that lost just its last 200 bytes after a kill
  started without its last record, and logged that it had removed a torn end.
- A decision with 576,002 grounds, 116,000 calls, and recaps of 50,000 long lines with 1,000 flags.

Not tried: a disk that's really full, a power cut, and `ERR unconfirmed`, which I couldn't bring about.

## 2027-01-07, of commit a883142
A second look, at what the review above left out: people coming and going under load, a disk that
fails, and changes of release. Four bugs, all seen on the built relay. None of them let a line across
the wall or lost saved data. The code is as it was above, so those two bugs are still open.

### Bug 3. One person's hanging up can stop all chat and all records, until a restart
**Input.** Start with `STET_MEMORY=128M`, the setting in README.md's table of costs.
1. rita enters the companies `top`, `acme` and `x0` to `x1999`, has `top` own all of the others, and
   enters `DEAL kite acme` and `ADVISES ann kite`. Traders `t0` to `t6` each cover `x0` to `x1999`.
2. bob's `CALL dan` gets `OK 1 open`. Neither has any record.
3. Eleven callers each send `CALL ann eve t0 t1 t2 t3 t4 t5 t6` 50 times, and get `waiting`. That
   takes 14 s. Everyone reads their notices, and bob's lines and rita's records still get `OK`.
4. eve, who has no record, closes her connection. bob sends `SAY 1 hi`.

**The right answer** is `OK` for bob, whose room has nothing to do with eve. NOTES.md says that the
end of a session takes someone out of their rooms. Everything here is within the limits.

**What it did.** bob's connection was reset, with no reply and no `BYE`. So was that of everyone who
then sent `CALL`, `LEAVE`, `JOIN` or `CROSS`, even after a new sign-in, and eve couldn't sign in.
Others could, and `PING` and the listings worked, so the relay looked healthy. `ROOMS` still had eve
in her rooms. It was the same after three minutes, and after all of the staff in those rooms had hung
up. The log said `task stopped: Memory`. A restart cured it.

Unlike bug 1, this needs no reviewer, stops everyone, and lasts after the callers have gone.

| `STET_MEMORY` | Traders in each room | It happened with | It didn't with |
|-|-|-|-|
| 128M | 7 | 400 rooms | 300 rooms |
| 128M | 1 | 2,000 rooms | 1,500 rooms |
| 1G | 7 | 4,500 rooms | |
| none, on 24 GB | 7 | | 550 rooms |

A milder case is at 128M, with 300 free rooms that each have ann, eve and their own trader of 2,000
companies, none in the family of ann's deal. eve's second `LOGIN` was reset with no reply, and her
third worked.

### Bug 4. Listeners who stop reading can make the relay unavailable to everyone else
**Input.** Start with `STET_MEMORY=128M` and no records. ann calls bob. eve makes three calls, each
to nine other people whose clients have stopped reading, and says lines of 4,000 bytes to each room
in turn. After 2,652 lines, which is under 3 s, ann sends `SAY 1 hi`.

**The right answer** is `OK` for ann. NOTES.md gives `ERR slow` for a line to someone who is behind,
and nobody in her room is. With two such rooms, or with no `STET_MEMORY`, that's what happened.

**What it did.** eve never got `ERR slow`. She got `ERR unavailable`, and so did ann's line, bob's
`CALL ann` and dan's `LOGIN`. That lasted 29 s, about as long as a client may read nothing. In a run
with six such rooms, a reviewer's `CROSS` still worked.

### Bug 5. Someone who catches up while the disk is failing stays `slow` after it has recovered
**Input.** To fail the disk, attach `strace -f -p PID -e inject=fdatasync,fsync:error=EIO` to the
relay, and to mend it, end strace.
1. ann calls bob, whose client isn't reading. She says lines of 1,000 bytes until she gets `ERR slow`.
2. The disk fails, and cat's `CALL ann` gets `ERR unconfirmed`.
3. bob reads every one of his 1,262 lines. A second later, the disk works again.
4. ann sends `SAY 1 hi`, and cat sends `CALL bob`.

**The right answer** is `OK` for both. NOTES.md gives `ERR slow` "while someone is 1,000 behind", and
bob isn't behind at all.

**What it did.** Both got `ERR slow`, at each try for a minute, while cat's `CALL ann` and bob's own
`PING` and lines got `OK`. Nothing tells bob that he can't be reached. When it was a chaperone who had
been behind, her room showed as `chaperoned`, and neither member could speak for the 200 s that I
tried. It ended when she left and joined again. It didn't happen when writes failed for lack of space.

### Bug 6. While the disk is failing, `LOGIN` gets no reply
**Input.** Fail the disk as in bug 5, and say a line, which gets `ERR unconfirmed`. Then connect, and
send `LOGIN` with a good token, of staff or of a reviewer.

**The right answer** is a prompt reply. README.md says that a request gets `OK` or `ERR`, and `SAY`
and `LEAVE` got `ERR unavailable` at once.

**What it did.** It sent nothing for the 300 s that I waited. In another run, `ERR unavailable` came
after 66 s, just when the disk worked again. Meanwhile 200 clients gave up and closed their
connections, and the relay kept a file descriptor open for each until then.

### More for the owner to decide
README.md or NOTES.md names each of these, and I saw each.
1. **A `CROSS` of the wrong person can't be undone.** The only way out is `CLOSE`, which frees the
   deal's real bankers to call its traders until it has been entered again under a new name.
2. **One record can pause all chat for 91 s.** One caller opened 40 rooms with every limit reached,
   and the record was about none of their members. README.md's longest pause is 28 s.
3. **A transcript can say that someone was sent lines that never reached them.** bob read none of
   1,262 lines and hung up. He's listed as a listener right up to the last.
4. **Someone who sets up calls for others can be locked out of calling.** After 100 calls that she
   had left, eve got `ERR limit`, even on a new sign-in. She has no way to end those rooms.

### Tried, with nothing found
- A crossing, its repeat, a line, a call and a `LEAVE` together, while syncs failed once, kept failing,
  ran out of space or hung for 70 s, and while writes ran out of space. Nobody was sent a line that
  got `ERR unconfirmed`, and the rooms, records and transcripts agreed afterward and after a kill.
  A shutdown on a failing disk said `BYE`, and the relay started again.
- Data from the two earlier releases (3be6f32 and 48c45b0), with flags among a recap's pages, going
  back a release and forward again, and 40 kills early in the first start. The release from before
  lines were kept refused the data, as README.md says.
- Over 560,000 short calls, each flagged and cleared. A page took at most 4 ms throughout, and a
  start took 0.2 s and 20 MB. In one burst of 3,000 calls at once, on 6,000 connections with 256M,
  callers were reset for lack of memory. I didn't count that, since it's the library's way with load.
- Signing in with a token's hash, part of it or padding, a second relay on the same port, and a
  loader that sends 5,000 records and closes its half of the connection.

Not tried: a disk that's really full, as against calls that fail as if it were, a power cut, a clock
that's set back, and a handover by `STET_TAKE_OVER`.
