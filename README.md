# Chat Across the Wall
This is a chat relay for a bank. It keeps bankers who know of a private deal apart from colleagues
who trade the shares of that deal's companies.

The bank's *reviewers* enter *records*, which say what deals there are, who knows of each, which
company owns which, and which companies each of the *staff* trades, or *covers*. When staff call each
other, the relay connects them freely in a *room*, holds the room until a reviewer joins as its
*chaperone*, or refuses the call. Callers are never told why, but reviewers can see the *grounds*,
which are the exact records behind each decision. The relay keeps every line, lets staff read back
their own calls, and queues the sensitive ones for review.

When one person in a call knows of a deal, the verdict depends on what each of the others trades:

| Another one trades | and isn't in on the deal | and is in on it |
|-|-|-|
| the deal's company, or a subsidiary at any remove | **refused** | **chaperone** |
| another company of that family, such as its parent | **chaperone** | free |
| nothing in that family | free | free |

The strictest pair decides for the whole room.

## Trying it
Build the relay, list the people who may sign in, and start it:

    stet build
    cat > people <<END
    rita 1 rita-demo-token-0001
    ann 0 ann-demo-token-00002
    bob 0 bob-demo-token-00003
    sam 1 sam-demo-token-00004
    END
    tmp/main --listen 127.0.0.1:7000 --people people --data data

Each line of `people` has a name, 1 for a reviewer or 0 for staff, and a token. The relay creates the
folder `data`, and saves everything there. It runs until you press Ctrl-C.

Open a terminal for each person, and connect with `nc 127.0.0.1 7000`. Each has 30 seconds to send
`LOGIN`. Below, `rita>` marks what you type in rita's terminal, and the reply is on the right. Your
times will differ. The relay also sends notices, which start with `*` and aren't shown here.

    rita> LOGIN rita-demo-token-0001    OK rita reviewer
    ann>  LOGIN ann-demo-token-00002    OK ann staff
    bob>  LOGIN bob-demo-token-00003    OK bob staff

Rita records that ann advises on a deal about acme, and that bob trades its subsidiary. So ann's call
to bob is refused, and rita can see why:

    rita> COMPANY acme                  OK 1
    rita> COMPANY acme-labs             OK 2
    rita> OWNS acme acme-labs           OK 3
    rita> DEAL falcon acme              OK 4
    rita> ADVISES ann falcon            OK 5
    rita> COVERS bob acme-labs          OK 6
    ann>  CALL bob                      ERR refused 1
    rita> WHY 1                         OK 5
                                        DECISION 1 1 2027-01-07T09:00:31.000Z call refused ann bob
                                        RECORD 3 2027-01-07T09:00:12.000Z rita OWNS acme acme-labs
                                        RECORD 4 2027-01-07T09:00:16.000Z rita DEAL falcon acme
                                        RECORD 5 2027-01-07T09:00:20.000Z rita ADVISES ann falcon
                                        RECORD 6 2027-01-07T09:00:25.000Z rita COVERS bob acme-labs

Once rita has brought bob in on the deal, the two can talk, but only while a chaperone is there:

    rita> CROSS bob falcon              OK 7
    ann>  CALL bob                      OK 2 waiting
    ann>  SAY 2 Have you a minute?      ERR waiting
    rita> JOIN 2                        OK
    ann>  SAY 2 Have you a minute?      OK

Bob and rita each get the notice `* LINE 2 ann Have you a minute?`. Rita now has to send something,
such as `PING`, every 2 minutes, or she's disconnected and the room waits again. The examples of
reading back and reviewing, below, go on from here.

## The commands
A request is one line of UTF-8, and the first has to be `LOGIN token`. The reply is `OK …` or
`ERR word`, and src/rejection.stet explains the words. A listing is `OK n` and then n lines. A name
has 1 to 32 lower-case letters, digits, dashes and dots.

| Who | Command | What it does |
|-|-|-|
| staff | `CALL person…` | Replies `OK call open`, `OK call waiting` or `ERR refused call`. The room has the call's number |
| | `RECAP call [after]` | Lists the lines that they said or were sent in a call, up to 100 that follow that row. If there are none at all, it gets `ERR missing` |
| anyone | `SAY call text` | Sends a line to the others in the room |
| | `LEAVE call` | Leaves the room |
| | `PING` | Replies `OK` |
| reviewers | `JOIN call` | Chaperones a waiting room. Send a request, such as `PING`, at least every 2 minutes |
| | `COMPANY company` | Adds a company, which other records can then name |
| | `OWNS parent subsidiary`, `DISOWNS parent subsidiary` | Edits a family tree |
| | `DEAL deal company`, `CLOSE deal` | Opens a deal or adds a company to it, and ends it |
| | `ADVISES person deal`, `CROSS person deal` | Puts a banker on a deal, or brings someone in |
| | `COVERS person company`, `UNCOVERS person company` | Edits trading coverage |
| | `WHY call [n]` | Lists a call's latest or nth decision, and the records behind it |
| | `PERSON person` | Lists the records in force about someone. A name that has none, and isn't on the list of people, gets `ERR no_person` |
| | `RECORDS`, `CALLS`, `ROOMS` or `WAITING`, each with `[after]` | Lists up to 100 that follow that number |
| | `TRANSCRIPT call [after]` | Lists a call's lines and reviews, paged in the same way |
| | `TALKS person [after]` | Lists the calls in which someone said or was sent a line, even if they've left the bank |
| | `QUEUE [after]` | Lists the calls that are `due` or `flagged` |
| | `FLAG call note`, `CLEAR call note` | Reviews a call that has a line. `CLEAR` needs its room to have ended, and a reviewer who neither said nor was sent any of its lines |

A line that starts with `*` is a notice, which may come at any time between replies:

    * ROOM call open|waiting member…          * WAITING call member…   (to reviewers)
    * ROOM call chaperoned reviewer member…   * REFUSED call member…   (to reviewers)
    * LINE call speaker text                  * BYE replaced|idle|too_long|full|shutdown
    * CLOSED call ended|refused

**Limits.** A line has 4,096 bytes, a room 10 members, a family 32 generations and a deal 20
companies. A person can be on 100 open deals, cover 2,000 companies, make 60 calls a minute and have
100 of the rooms that they called open.

**Falling behind.** A client is *stalled* while its connection's buffers are full, so that the relay
has to wait to write to it. Those who are stalled share an allowance of 1,000 notices equally. So one
alone is slow once 1,000 are waiting for them, and each of 27 is slow at 38. A call or a line to
someone who is slow gets `ERR slow`, and goes to nobody. Someone who isn't stalled is never slow, and
no notice is dropped.

**Judging again.** A record *bears on* a room if it's about one of the members, a deal that one of
them knows of, or a link in the family of one of that deal's companies. Those rooms are judged again
as it's entered, and it can't change any other room's judgment. A room is also judged again when a
member leaves.

## Reading back a call
Staff can read back any call in which they've said or been sent a line, while it's live or after it
has ended, and after a new sign-in or a restart. Here bob answers ann, and then looks back:

    bob>  SAY 2 Is it 40 a share?       OK
    bob>  RECAP 2                       OK 2
                                        PAST 2 1 2027-01-07T09:01:02.000Z ann Have you a minute?
                                        PAST 2 2 2027-01-07T09:01:09.000Z bob Is it 40 a share?
    bob>  RECAP 2 1                     OK 1
                                        PAST 2 2 2027-01-07T09:01:09.000Z bob Is it 40 a share?
    bob>  RECAP 1                       ERR missing

A row is `PAST call n time speaker text`, oldest first, and `n` counts the rows from 1. A recap has
just the lines that its reader said or was sent, so it ends where they left the room or lost their
connection. It shows no review, and nobody else is told of it.

## Reviewing what was said
Every accepted line is on disk before anyone is sent it. One that can't be saved goes to nobody, and
gets `ERR unavailable` or `ERR unconfirmed`.

A call is `due` once it has a line, if any of its decisions, before or after that line, was
chaperone or refused. Otherwise its state is `none`. A review makes it `flagged` or `cleared`, and
the latest one counts. Here sam signs in, and takes up the call above:

    sam>  LOGIN sam-demo-token-00004    OK sam reviewer
    sam>  QUEUE                         OK 1
                                        TALK 2 2 2027-01-07T09:01:02.000Z live due ann bob
    sam>  TRANSCRIPT 2                  OK 2
                                        SAID 2 1 2027-01-07T09:01:02.000Z 1 ann bob,@rita Have you a minute?
                                        SAID 2 2 2027-01-07T09:01:09.000Z 1 bob ann,@rita Is it 40 a share?
    sam>  FLAG 2 A price was named      OK
    sam>  CLEAR 2 Both are on the deal  ERR live
    bob>  LEAVE 2                       OK
    rita> CLEAR 2 Both are on the deal  ERR own
    sam>  CLEAR 2 Both are on the deal  OK
    sam>  TRANSCRIPT 2 2                OK 2
                                        FLAGGED 2 3 2027-01-07T09:02:15.000Z sam A price was named
                                        CLEARED 2 4 2027-01-07T09:04:40.000Z sam Both are on the deal
    sam>  QUEUE                         OK 0
    sam>  TALKS bob                     OK 1
                                        TALK 2 2 2027-01-07T09:01:02.000Z ended cleared ann bob

The listings have these lines:

    SAID call n time decision speaker listeners text
    FLAGGED call n time reviewer note
    CLEARED call n time reviewer note
    TALK call lines time live|ended state member…

`decision` is the number that `WHY` takes, of the call's latest decision at that moment. `listeners`
are the others then in the room, and `@` marks the chaperone. A `TALK` has its first line's time and
the members that the call began with, and is `live` while its room exists.

## What staff can still guess
**A refusal is itself a hint.** It names no deal, company or person, but a trader who covers one
company can guess why a banker is out of reach. To make fishing hard, only people who are signed in
can be called, calls are paced, and reviewers are told of each refusal.

**So is timing,** which the relay doesn't hide. A call with more records behind it takes longer to
judge, and `LEAVE` waits for the disk if it changes a room's grounds. For a trader of 2,000
companies, a free call takes about twice as long if the other person is on any deal, and no reviewer
is told of such a call. A line waits for the disk too, along with any review that's being saved, and a
recap takes slightly longer for each review that it passes over.

## Changing the list of people
Edit the list, and restart the relay. Before it accepts a connection, it compares the list with the
records, and refuses to start if:
- someone listed as a reviewer has coverage in force;
- someone listed as staff has entered any record at or after the first record of a deal that's still
  open, and so could have seen that deal. A review counts as entering a record at that moment, and
  so does saying or being sent a line as a chaperone;
- someone who has coverage in force, or is on an open deal, isn't listed and isn't named by
  `--left`.

It then exits with 2, and changes no record or decision. Standard error names each such person, with
the reason and what to do, and names no deal or company.

**To take someone off,** remove their lines and name them in `--left`, as in `--left ann,bob`. That
works for anyone, so there's always a way to start. Their records stay in force, reviewers can still
use `PERSON` and `UNCOVERS` on them, and they're restricted as before if they're listed again. The
setting isn't saved, so give it at every start until their coverage has ended and their deals have
closed. It can be repeated. A name in it that's also on the list, or is empty or otherwise invalid,
gives exit code 2, and one with nothing in force is ignored.

**To rename someone:**
1. List the new name in place of the old one, with a new token that you keep back for now. Restart
   with the old name in `--left`.
2. Have a reviewer look up the old name with `PERSON`, enter each of those records for the new name,
   and end the old name's coverage with `UNCOVERS`.
3. Only then hand over the token. Until step 2 is done, the new name has no restrictions.

**To make a member of staff a reviewer,** have a reviewer end all of their coverage with `UNCOVERS`,
and then change their role and restart. They may still be on an open deal.

**To move a reviewer to the staff,** wait until every deal that was open at their last record, review
or chaperoned line has closed, and then change their role and restart. Meanwhile they can be off the
list. If they stay a reviewer, each of those can make the wait longer.

**What the relay can't tell.** It can't tell that a new name is an old person, so a new name starts
with no deals, no coverage, no past as a reviewer and no talks. As a reviewer, it could clear a call
that the old name took part in. Nor can it tell that an old name is a new person, who could read back
the earlier one's calls, so never give a name to someone else.

It also can't tell what a reviewer has only read, even a transcript. One who has done no more since a
deal began can be listed as staff, and then counts as not knowing of it until a reviewer brings them
in with `CROSS`.

## Operating it
- Use `openssl rand -hex 16` for each token, and list it as `sha256:` and its hash.
- The list of people has to be an ordinary file. One that comes through a pipe is refused, with exit
  code 2.
- The relay speaks plain TCP, so put a TLS proxy in front of it if clients are on other machines.
- After the first start, set `DATA_THERE=1`. Otherwise a mistyped `--data` starts a relay with no
  records, which connects everyone.

### When the disk is full or failing
When the disk is too full for lines, anyone can still leave, and reviewers can enter records from a
reserve of space. `FLAG` and `CLEAR` then get `ERR unavailable`, so that notes can't use up that
reserve.

While the disk is failing, `LOGIN` gets no reply, and each abandoned try holds a file descriptor until
the disk works again.

### Memory
A request that memory can't hold gets `ERR unavailable`, nothing changes, and the
connection stays open. Even a crossing can get that, and then it isn't in force until it's sent again
and gets `OK`. So add up these, and set `STET_MEMORY` to twice the sum, which leaves room for the
store's caches and its reserve:

| For | Allow |
|-|-|
| The relay itself | 20 MB |
| Each record | 100 bytes |
| Each connection | 20 KB |
| Each open room | 500 bytes |
| Stalled clients, if they're sent the longest lines | 5 MB for one, 25 MB for 100 and 40 MB for 1,000 |
| Judging the largest room | 1 KB for each of its grounds, and 1 MB for each trader of 2,000 companies. With every limit reached, 100 MB |
| Each room whose judgment one record changes | 8 KB, and 30 bytes for each ground unless another of those rooms has the same grounds |

That's on the safe side. In 128 MB, a crossing was entered beside 300 rooms with 600,000 coverage
records, and so was one that gave 550 rooms the same 16,000 grounds. One that gave each room 16,000 of
its own was entered with 250 rooms, and got `ERR unavailable` with 300. Once three quarters of the
memory is taken, as by 100,000 rooms in 48 MB, nobody can talk or call, and soon only changes that
remove data are taken.

### Disk space and speed
slow/million_lines.py says lines of 100 bytes in rooms of two, on 1,000
connections, with `STET_MEMORY=128M`. On a machine with a fast disk, it measured:

| Lines kept | 1 million | 4 million |
|-|-|-|
| Disk, besides a reserve of 76 MB | 138 MB | 518 MB |
| Memory after a start | 24 MB | 37 MB |
| Memory at most, while all are talking | 99 MB | 112 MB |
| Starting after a kill | 0.1 s | 0.1 s |
| Saying one line, including the wait for the disk | 0.3 to 0.5 ms | 0.3 ms |
| Saying the latest million | 150 s | 175 s |
| A page of `TRANSCRIPT`, `TALKS` or `QUEUE` | 0.2 to 0.5 ms | 0.2 to 0.5 ms |

The lines stay on disk, and the store sizes its caches by `STET_MEMORY`, or else by the machine's
memory. Without that setting, 3 million lines took 163 MB at most, and the reserve was 300 MB.

With a million lines kept, a page of a recap takes 0.2 to 0.7 ms, and it's no slower far into a long
call. The exception is a former chaperone who has moved to the staff, for whom the call is read from
its start. That took 0.2 s for 100,000 lines of 100 bytes, and 1.2 s for 40,000 of the longest, while
others were still served.

All chat pauses while a record's rooms are judged again, which takes many seconds at the edge of the
limits. With traders of 2,000 companies each, the pauses were these:

| Open rooms that the record bears on | Pause |
|-|-|
| 4,000 that share nine traders | 0.1 s |
| 300, each with its own trader | 0.9 s |
| one with every limit reached | 1.4 s |
| 550, each waiting on the grounds of 16,000 records | 7 s |
| 2,000, each refused on the grounds of 18,000 records | 28 s |

When a session ends, lines and calls wait until its rooms have been left, which took 2 s for 12,000
rooms of ten. Those are then judged again a few at a time, while others are served.

### Data from earlier releases
This release opens the data of every earlier one. Calls from before lines were kept have none. The
first start on data from before there was `RECAP` builds an index, which took 1.4 s for a million
lines, and needs some free disk.

Going back doesn't always work. A release from before lines were kept won't start on data that has a
line. One from before grounds were shared won't start once a record has given several rooms the same
grounds, since those are saved only once.

## What's proved, and what's only tested
The proofs are about the relay's records, decisions, rooms and transcripts, and about what it
*posts*, which means putting it in someone's outbox to be sent. src/meaning.stet defines their terms,
without calling the code. They all share these gaps:
- They don't cover reading a request, knowing who sent it, wording a reply or sending anything.
- They say what a request does if it finishes and is saved, and not that it will be. Any change can
  fail for lack of disk or memory.
- They don't say when `ERR limit`, `slow` or `offline` is due, except as below.
- They assume that the store works as documented, and that the relay wrote all of its data, from an
  empty start. Data that's read at startup isn't checked against them.
- A verdict is about a room's members. It's the check on the list of people that keeps a trader from
  being its chaperone.

**These are proved of every change** that the relay can make (`State.rules` in src/state.stet):
- No open room has a laxer verdict than today's records call for, so staff who are due a refusal
  never share one. A room can be stricter than is due, as it is just after someone leaves.
- A line is posted only from and to people in its room, and only if today's records leave its
  members free to talk, or call for a chaperone and the room has one.
- Each decision that's saved has the verdict that the records then call for, and exactly the records
  behind it: each deciding conflict's deal, coverage, insiders in the room and ownership links.
- What's in force is what some record began and no later one ended.
- A line that's posted is kept in the same change, with its speaker, its text and that listener. A
  line that's kept is posted to each of its listeners.
- A call that has ever been cleared has no room, and whoever cleared it neither said nor was sent
  any of its lines.
- Until it's reviewed, a call with a line is `none` if all of its decisions were free, and `due` if
  one wasn't.

**These are proved of each step:**
- The verdict on a group is the one in the first table, for any records and any depth of family.
- Entering a record puts what it says in force, ends what it says has ended, and leaves all else
  alone. It's rejected exactly when it makes no sense or isn't new, apart from `ERR limit` and the
  check that it names someone on the staff.
- Each open room that it bears on is then judged by it, and closes only if it's due a refusal. Any
  other room is left alone, and is due the same verdict and grounds as before.
- A call that passes the checks on its size, its callees and the caller's rooms is answered with its
  verdict. A decision is saved for it, and for each later change in its room's judgment.
- A call's answer and its notices show nothing of the records but its verdict. Nor do the notices
  from judging one room again. That isn't proved of the call's number, or of the order in which
  several rooms are told.
- A member's or a chaperone's line in a room that isn't waiting is posted to everyone else there,
  unless it gets `ERR slow` or `ERR offline`.
- That line is the one new entry, under its call's next number, and its listeners are just the
  others in the room.
- A review is saved, and sets its call's state, unless it's due `ERR missing`, `live` or `own`. It
  posts nothing to anyone, and changes no room.
- When a reviewer makes a review or chaperones a line, the relay notes that they could have seen the
  records so far. That this note lasts until the next check on the list of people is only tested.
- A page of a recap has only lines of that call that its reader said or was sent, just as they were
  kept, in order and with none twice. It gets `ERR missing` exactly when the call has no such line.
  That none is left out is only tested.
- Answering `RECAP` makes no change to the shared state, and so posts no notice.
- A reviewer can join exactly the rooms that are waiting. Whoever leaves a room is out of it.
- The check on a call's callees or a line's listeners gives `ERR slow` only if one of them has been
  noted as stalled. That only those who really are stalled are noted is only tested.

**These are proved of the check on the list of people** (src/vetting.stet), once the list has been read:
- It passes exactly when none of the three reasons in "Changing the list of people" holds of anyone,
  and nobody in `--left` is listed. Otherwise it finds every person at fault, with each reason. For
  reviews and chaperoned lines, it goes by the notes above, and not by the transcripts.
- If it passes, everyone with coverage is on the staff, or is off the list and named by `--left`.
- A list that passes still does after a listed reviewer enters any record, so long as deals and
  coverage are only given to listed staff. That the relay takes no other record is only tested. It
  also still passes after a listed reviewer is noted for a review or a line.

**Three things are checked on every change,** which is undone if one fails. A chaperone on whom a
line depends is signed in as a reviewer. Nobody with coverage is signed in as a reviewer. No record,
decision or entry in a transcript is changed or removed.

**The rest is only tested,** with examples, a plain model of the relay, and simulated races, crashes
and disk faults:
- Over a whole day, staff get the same replies and notices, in the same order, from two banks whose
  records differ and whose verdicts don't. Timing isn't compared, and nor are the times in a recap.
- Each command is read as the right record, only reviewers can enter or look one up, and `WHY` prints
  the decision and the records that were saved.
- The list and `--left` are read rightly, a pipe is refused, and a refusal prints what it should.
- As the list changes, no member of a room who knows of a deal has a chaperone who trades its company.
- The limits and the checks on a call are applied, the right people count as slow or offline, and
  `PERSON` knows the right names.
- With little memory, every kind of record is entered beside many rooms, a session can end in
  thousands of them, and hundreds of stalled clients hold up nobody else. A request that doesn't fit
  gets `ERR unavailable`, and changes nothing.
- A posted line is sent once, and to the right connection.
- A chaperone who has gone or fallen silent is noticed, and a room is judged again when a member
  leaves.
- Confirmed records, lines and reviews survive a crash, nobody is sent a line until it's on disk, and
  stopping the relay adds no decision.
- A transcript has its lines in the order heard, `TRANSCRIPT`, `TALKS` and `QUEUE` find and print the
  right rows, and a call's state stays as its latest review left it.
- Only reviewers can read a transcript or review a call, and staff get the same replies, recaps and
  notices whether or not they do.
- Only staff can ask for a recap, its pages together have each of their lines once, and its rows are
  numbered and printed rightly.
- Records can be entered, and rooms left, once lines have filled the disk, and no review is then
  saved.

To run the proofs and the tests:

    stet prove --thorough
    stet test --thorough --scripts

The scripts in test/ and slow/ try large sizes on the built relay. Those in slow/ take several
minutes, so the command above leaves them out. Run each by hand in an empty folder, with the relay's
path in `PROGRAM` and a free `PORT`.
