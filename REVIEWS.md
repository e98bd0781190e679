# Reviews

## 2027-01-07, of commit 6ed1f6f
Two bugs, both seen on the built relay, and both about entering a record while many rooms are open.

### Bug 1. With enough rooms open, a crossing can't be entered, and the person goes on talking
**Input.** Start with `STET_MEMORY=128M`, the setting in README.md's table of costs.
1. rita enters the companies `acme`, `other` and `c0` to `c1999`, and then `DEAL falcon acme`,
   `DEAL kite other` and `COVERS cat acme`.
2. Bankers `b0` to `b299` each advise on `kite`. Traders `t0` to `t299` each cover all of `c0` to
   `c1999`. Each banker calls one trader, and gets `open`. These are README.md's 300 rooms, "each with
   its own trader", and the relay is using 61 MB.
3. ann's `CALL cat` gets `OK 301 open`.
4. rita sends `CROSS ann falcon`, and then ann sends `SAY 301 psst`.

**The right answer** is `OK` for rita, `* CLOSED 301 refused` for ann and cat, and `ERR missing` for
the line. SPEC.md has a crossing restrict the person, and README.md says that a new record that makes
sense is accepted unless it gets `ERR limit`. Everything here is within the limits, and none of the
other 300 rooms has anything to do with ann or falcon. At the very least, a request is due a reply.

**What it did.** rita's connection was reset, with no reply and no `BYE`. The same happened to the
next two reviewers who tried, and to one who sent `CLOSE falcon`. `PERSON ann` listed nothing. ann's
line got `OK`, and cat was sent `* LINE 301 ann psst`. The log said `task stopped: Memory`. So chat
goes on, while the crossing fails however often it's tried.

These also ended with a reset, and a line that got `OK`:

| `STET_MEMORY` | Open rooms | The crossing worked with |
|-|-|-|
| 128M | 1,500 as above, whose traders cover just 200 companies each | 1,200 rooms |
| 128M | 400 as in slow/large_change.py, which eight callers can open in a minute | 200 rooms |
| 1G | 4,000 as in slow/large_change.py | |

Without `STET_MEMORY`, on a machine with 24 GB, the first input works, and so do 8,000 rooms as in
slow/large_change.py. Those took 2.6 GB at most, and one crossing took 96 s.

### Bug 2. Loading a family tree takes minutes while unrelated rooms are open
**Input.** Have 300 rooms open as in bug 1, but with traders of 200 companies each, and no
`STET_MEMORY`. rita adds `newco` and `n0` to `n9999`, and then sends `OWNS newco n0` to
`OWNS newco n9999` on one connection. No deal or coverage names any of those companies.

**The right answer** is 10,000 `OK`s in a few seconds. The 10,000 `COMPANY` records took 2.7 s, and
as many `OWNS` took 3.4 s once the rooms had closed.

**What it did.** It took 268 s. The answers were right, and other people's lines took about 24 ms
meanwhile. README.md gives the pause for one record, and doesn't say that every link of a tree pays it.

### For the owner to decide
README.md or NOTES.md names each of these, so they look deliberate. I saw each, and each could hurt.
1. **A reviewer who has only read can join the staff with no restriction.** tom read `RECORDS`, was
   moved to the staff, and got `open` to a trader of the open deal's subsidiary.
2. **A renamed person starts clean.** With `--left ann`, anne got `open` to a trader whom ann was
   refused. sam, renamed samuel, cleared a call that he had chaperoned. And `PERSON` with a misspelled
   name gets `OK 0`, so a slip in step 2 of renaming looks as if there's nothing to copy.
3. **A name that's given to someone new gives them the earlier person's recaps,** even of chaperoned
   calls. Only the name is compared.
4. **A mistyped `--data` connects everyone,** with just a warning in the log, unless `DATA_THERE=1`
   is set. With it, the relay exits with 2.
5. **Moving a company drops its wall for a moment.** Between `DISOWNS` and `OWNS`, a refused pair got
   `open`, and a line crossed. The call was queued afterward. A second parent gets `ERR owned`, so a
   joint venture is never covered through both.
6. **Lines cross for 120 s after a chaperone falls silent.**
7. **A banker on an open deal, once made a reviewer, can chaperone traders of that deal's company.**
8. **Timing shows whether a colleague is on a deal.** A trader of 2,000 companies got `open` in 1.8 ms
   from one who was, and in 0.9 ms from one who wasn't, and no reviewer is told of such calls.

### Tried, with nothing found
- 200,000 random requests against a separate model, with new sign-ins, kills and shutdowns. It
  compared verdicts, grounds, who heard what, transcripts, recaps and their pages, talks and the queue.
- Odd text, lines that look like notices or replies, the longest line, CRLF, a request that's cut
  short, numbers up to 2^63, the wrong role, and the 61st call in a minute.
- Lists of people with odd roles or a repeated token, and one reached through a link.
- A listener's requests while 12 people talk to her at once.
- Writes that fail and then work again, with a chaperone leaving meanwhile. A second relay on the same
  data, the data removed while in use, and a restart after records had filled the memory.
- Each data file removed, emptied, halved or with a bit flipped. The relay refused to start, gave
  `ERR unavailable` or had all of its data. A journal that lost just its last 200 bytes after a kill
  started without its last record, and logged that it had removed a torn end.
- A decision with 576,002 grounds, 116,000 calls, and recaps of 50,000 long lines with 1,000 flags.

Not tried: a disk that's really full, a power cut, and `ERR unconfirmed`, which I couldn't bring about.
