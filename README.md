# Chat Across the Wall
A chat relay for a bank, which keeps those who know of a private deal apart from colleagues who
trade its companies. Reviewers enter the deals, the company family trees and each employee's
coverage. The relay then connects each call freely, holds it for a chaperone or refuses it.

When one person in a call knows of a deal:

| Another one trades | and isn't in on the deal | and is in on it |
|-|-|-|
| the deal's company, or a subsidiary at any remove | **refused** | **chaperone** |
| another company of that family, such as its parent | **chaperone** | free |
| nothing in that family | free | free |

The strictest pair decides for the whole room. This table is one of NOTES.md's open questions.

## Running it
    stet build
    cat > people <<END
    rita 1 rita-demo-token-0001
    ann 0 ann-demo-token-00002
    bob 0 bob-demo-token-00003
    END
    tmp/main --listen 127.0.0.1:7000 --people people --data data

Each line of `people` has a name, 1 for a reviewer or 0 for staff, and a token. Outside a demo, use
`openssl rand -hex 16` for each token, and list it as `sha256:` and its hash. The relay speaks plain
TCP, so put a TLS proxy in front of it if clients are on other machines.

Connect once for each person, as with `nc 127.0.0.1 7000`. Notices are left out here:

    rita> LOGIN rita-demo-token-0001    OK rita reviewer
    ann>  LOGIN ann-demo-token-00002    OK ann staff
    bob>  LOGIN bob-demo-token-00003    OK bob staff
    rita> COMPANY acme                  OK 1
    rita> COMPANY acme-labs             OK 2
    rita> OWNS acme acme-labs           OK 3
    rita> DEAL falcon acme              OK 4
    rita> ADVISES ann falcon            OK 5
    rita> COVERS bob acme-labs          OK 6
    ann>  CALL bob                      ERR refused 1
    rita> WHY 1                         OK 5
                                        DECISION 1 1 2027-01-07T09:00:31.000Z call refused ann bob
                                        RECORD 3 2027-01-07T09:00:12.000Z rita OWNS acme acme-labs
                                        RECORD 4 2027-01-07T09:00:16.000Z rita DEAL falcon acme
                                        RECORD 5 2027-01-07T09:00:20.000Z rita ADVISES ann falcon
                                        RECORD 6 2027-01-07T09:00:25.000Z rita COVERS bob acme-labs
    rita> CROSS bob falcon              OK 7
    ann>  CALL bob                      OK 2 waiting
    ann>  SAY 2 Have you a minute?      ERR waiting
    rita> JOIN 2                        OK
    ann>  SAY 2 Have you a minute?      OK

## The protocol
A request is one line of UTF-8, and the first has to be `LOGIN token`. The reply is `OK …` or
`ERR word`, and src/rejection.stet explains the words. A listing is `OK n` and then n lines. A name
has 1 to 32 lower-case letters, digits, dashes and dots.

| Who | Command | What it does |
|-|-|-|
| staff | `CALL person…` | Replies `OK call open`, `OK call waiting` or `ERR refused call`. The room has the call's number |
| anyone | `SAY call text`, `LEAVE call`, `PING` | |
| reviewers | `JOIN call` | Chaperones a waiting room. Send something, such as `PING`, at least every 2 minutes |
| | `COMPANY company` | Adds a company, which other records can then name |
| | `OWNS parent subsidiary`, `DISOWNS parent subsidiary` | Edits a family tree |
| | `DEAL deal company`, `CLOSE deal` | Opens a deal or adds a company to it, and ends it |
| | `ADVISES person deal`, `CROSS person deal` | Puts a banker on a deal, or brings someone in |
| | `COVERS person company`, `UNCOVERS person company` | Edits trading coverage |
| | `WHY call [n]` | Lists a call's latest or nth decision, and the records behind it |
| | `PERSON person` | Lists the records in force about someone |
| | `RECORDS`, `CALLS`, `ROOMS` or `WAITING`, each with `[after]` | Lists up to 100 that follow that number |

A line that starts with `*` is a notice, which may come at any time between replies:

    * ROOM call open|waiting member…          * WAITING call member…   (to reviewers)
    * ROOM call chaperoned reviewer member…   * REFUSED call member…   (to reviewers)
    * LINE call speaker text                  * BYE replaced|idle|too_long|full|shutdown
    * CLOSED call ended|refused

**Limits.** A line has 4,096 bytes, a room 10 members, a family 32 generations and a deal 20
companies. A person can be on 100 open deals, cover 2,000 companies, make 60 calls a minute and have
100 of the rooms that they called open.

Chat pauses while rooms are judged again. That took 0.9 s for 3,800 rooms that each had a banker and
a trader of 200 companies, and as long for a single room with every limit reached.

## What's proved, and what isn't
**Proved,** for any records, and taking the store's tables to work as documented:
- The verdict on a group is "refused" exactly when one of them knows of a deal, and another, who
  doesn't, trades its company or a subsidiary at any remove. If both know, it's never "free".
- No room has the verdict "refused". That a room's verdict is up to date is only tested.
- A room gives a line an audience exactly when the speaker is in it, and it's free or has a
  chaperone. That audience is everyone else in the room, and nobody outside.

**Checked on every change,** which is undone if it fails: a line is posted only to someone in its
room, and only if that room is free or its chaperone is signed in. No record or decision is changed
or removed.

**Only tested,** with examples, a plain model of the relay, and simulated races, crashes and disk
faults:
- That each command updates the records as it should, and open rooms are judged again when it does.
- The rest of the table above, and that `WHY` lists exactly the records behind a decision.
- That a chaperone who has gone is noticed, and that confirmed records survive a crash.
- That staff are never told of a deal. The types help here: an error or a notice has no place for a
  deal, and a record can only be looked up with a reviewer's permission.
