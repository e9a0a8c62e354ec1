# Statement archive

An HTTP service that keeps bank statements. It finds families of nearly identical files by their
sampled fingerprints, stores one *base* for each family, and stores the rest as copy instructions
and differing bytes. When a layout drifts, it proposes a better base, and converts to it in steps.
Administrators can move a misfiled statement, set a retention period, place legal holds, and purge
what has expired.

## Running it

    stet build
    export ADMIN_TOKENS=root:[REDACTED] MAILER_TOKENS=post:[REDACTED]
    tmp/main

Each setting is a comma-separated list of `name:token`. Choose random tokens for real use. HOST,
PORT and DATA default to 127.0.0.1, 8080 and `data`. In another terminal:

    admin='Authorization: Bearer [REDACTED]'
    mailer='Authorization: Bearer [REDACTED]'
    for who in ann bo; do
      { echo "Statement for $who"; seq 5000; } | curl -X PUT --data-binary @- -H "$mailer" \
        -H 'Content-Type: text/plain' 127.0.0.1:8080/customers/$who/statements/2027-01-31/checking.txt
    done
    curl -H "$admin" 127.0.0.1:8080/families

    key=$(curl -s -X POST -H "$admin" 127.0.0.1:8080/customers/bo/key | cut -d '"' -f 4)
    curl -H "Authorization: Bearer $key" '127.0.0.1:8080/customers/bo/statements?from=2027-01-01'
    curl -H "Authorization: Bearer $key" -r 0-16 \
      127.0.0.1:8080/customers/bo/statements/2027-01-31/checking.txt

## Routes

| Route | Who | What it does |
|-|-|-|
| `PUT /customers/:customer/statements/:date/:name` | mailer, admin | Stores a file of up to 8 MiB. The same bytes again get 200, and others get 409 |
| `GET` the same path | that customer | Downloads it. Takes Range, If-Range and If-None-Match |
| `DELETE` the same path | admin | Deletes it. Takes If-Match, with the ETag, which is the list's `sha256` in double quotes. A retained one needs that ETag and `?correction=true` |
| `POST` the same path with `/move` | admin | Moves it to any of the `customer`, `date` and `name` in a JSON object. Needs its ETag in If-Match. Gets 409 if the new path is taken, or is outside one of the statement's holds |
| `GET /customers/:customer/statements?from=&through=` | that customer, admin | Lists statements between two dates, inclusive |
| `POST`, `DELETE /customers/:customer/key` | admin | Issues the customer's key, in place of any other, or revokes it |
| `GET /savings`, `/families`, `/families/:id` | admin | Shows the space saved, in all and by each family |
| `POST /families/:id/review` | admin | Looks for a better base now. That also happens as a family grows |
| `GET /proposals`, `/proposals/:id` | admin | Shows proposals, newest first, and how far their conversions have got |
| `POST /proposals/:id/accept`, `/pause`, `/cancel` | admin | Starts or resumes a conversion, pauses it, or ends it |
| `GET`, `PUT /retention` | admin | Shows the retention period, or sets it with `{"years": 7}`, from 1 to 100 |
| `PUT`, `DELETE /customers/:customer/holds/:name` | admin | Places a legal hold, with optional `from` and `through` dates in a JSON object, or releases it. A repeat gets 200, and other dates get 409 |
| `GET /holds` | admin | Lists the holds |
| `POST /purges` | admin | Orders a purge of every customer's statements `{"through": "2018-12-31"}`, which has to have expired. It spares what's held or retained. With `"dry_run": true`, it only counts |
| `GET /purges`, `/purges/:id` | admin | Shows purges, newest first, and how many each has deleted and spared |
| `POST /purges/:id/cancel` | admin | Stops a purge for good. One that's done gets 409 |
| `GET /healthz` | anyone | Says that the server is up |

A list takes `limit` and `cursor`, and returns `items` and `next`, which is the next page's cursor.
A PUT, POST or DELETE gets 400 if its query has any parameter, apart from a deletion's `correction`.

## The log

It goes to standard error. Each write gets an `audit: attempt` entry before it begins, which names
the caller, and any customer, date and name in its path. That shortens a long name, and doesn't mean
that the write was done. A statement that really went also gets a line like this:

    deleted /customers/ann/statements/2027-01-31/checking.txt etag "8810ad58…" caller admin:root

A correction's line ends with `as a correction`. A purged statement's names the administrator who
ordered the purge, and ends with `purge` and its id. A path of over 63 bytes is in double quotes.
Moves, the period and holds have lines too:

    moved /customers/ann/statements/2027-01-31/a.txt to /customers/bo/statements/2027-01-31/a.txt etag "8810ad58…" caller admin:root
    set retention years 7 was none caller admin:root
    placed hold /customers/ann/holds/court from 2010-02-28 through any caller admin:root
    released hold /customers/ann/holds/court from 2010-02-28 through any caller admin:root

After restoring a backup, repeat those lines and the deletions in order. Send each deletion or move
with its ETag in If-Match, which spares any later version, and a correcting deletion with
`?correction=true` too. A purge that was running when the backup was taken goes on as soon as the
server starts, without the holds and moves that came later, so prefer a backup that was taken while
none ran.

A crash just after a change can lose its lines, so check the last attempts before one. For a purge,
that's the `deleted` lines of its latest step, which has 64 at most. Its counts are still right.

## How many layouts a review finds

Layouts that share a logo or small print begin in one family. Each gets its own base by a proposal,
and when a conversion ends, the next is proposed. With up to 20 equally common layouts, in any
order, accepting them all takes about one proposal for each, and ends at about the size that a base
for each would give. They may be accepted while the mailing is still arriving.

A review draws 128 of a family's members, and tries four of them against the rest. It needs three
that have a third of their differences in common with one of the four. So **a review can miss a
layout that's less than a twentieth of its family,** and one that's mixed with a much more common
layout may never be tried. With 20 equally common layouts, under one review in 100,000 finds none of
them. With 40 it's about one in 40, and with 64, one in four. Asking again gives the same answer, until
the family has grown or shrunk. A layout that's missed takes more space, and nothing is damaged.

An earlier build's conversions may have scattered a layout over many families. Each part then needs
a proposal of its own, since families aren't merged.

## How large a base can be

A file is compared with the whole of a base, so a large base would slow a small file down. **A file
joins a family only if the base is at most twice the file's size, plus 32 KiB.** That goes for
uploads, conversions and the members of a deleted base. So small statements get a base of their own,
even if a large one has their layout. Any that an earlier build put in a large base's family stay
there, and are slower to download, but new ones don't join them.

## How alike layouts can be

Each base has 32 fingerprints, which lead a statement to the bases that are like it. If more than
three look equally good, as when fonts and logos fill most of each file, about 1,000 fingerprints of
each tell them apart. Those are made and saved when a base first needs them, so an earlier build's
archive needs no conversion.

A statement can still miss its own layout's base in two ways. It then takes more space, and a review
may propose a second base for that layout. Nothing is damaged.
- **The layouts are too alike,** so that no fingerprint comes from a layout's own bytes. If those are
  1% of the file, that happens to about one layout in 28,000. At 0.5% it's one in 170, and at 0.1%
  one in three. Bytes that repeat, such as padding, count only once.
- **There are too many.** A statement is told apart from up to 64 bases that share its fonts,
  counting those of old layouts that still have statements. Beyond that, an older base is found only
  if one of its 32 fingerprints is its own, which at 1% is so for about one in four.

Uploads were about a tenth slower among 20 such bases than with 32 fingerprints alone, and a third
slower among 95.

## How sure it is

**Proved for every route and job,** including any that's added later:
- The saved counts and sizes, for each family and for the archive, add up to the bases and
  differences that are stored. None of those goes uncounted.
- A family's base is kept whole while the family has members, and goes with the last one.
- While a statement stays at its path, its bytes never change.
- A held statement is never removed. It can only be moved, with the same bytes, to a path that each
  of its holds covers.
- Only an administrator or a running purge takes a statement from its path.
- A purge removes only expired statements that are dated through its day, and are marked as uploaded
  before it. A dry run removes none.
- No write is saved if its query has a parameter other than a deletion's `correction`. Splitting the
  query into parameters, and the order of that refusal, are only tested.

**Proved of single operations:**
- A deletion removes its statement, and every other keeps its bytes, even if that was their base.
- A deletion with If-Match removes a statement only if the header is `*`, or contains its ETag.
- Deleting a retained statement needs `?correction=true`, and an If-Match that contains its ETag.
  That goes by its present date, which a move can change.
- A move needs an If-Match that contains the statement's ETag, and a new path that's free.
- A move takes the statement that was named to the path that was asked for. It keeps its bytes, hash,
  media type, upload time and place in its family, and is marked as uploaded after every purge so
  far. No other statement changes, nor any family, proposal or total.
- When a purge that isn't a dry run reaches a statement, it removes it if it's covered, expired and
  not held. Every statement that it doesn't remove keeps its bytes.
- A file's differences describe exactly that file, and the search for a base offers only those that
  are smaller than it. It offers none from a base of over twice the file's size plus 32 KiB.
- An upload stores the bytes that were sent, unless its base changed after the two were compared.
  The first two checks below cover that case.
- Reading any range of a stored file gives exactly those bytes, and takes at most one base.
- No statement is lost or altered by accepting a proposal, converting a family, or moving the
  members of a deleted base.
- Pausing and resuming keep a conversion's place, and no command restarts a proposal that has ended.
- Saving a review's result leaves alone every proposal that has been accepted or has ended.
- A download succeeds only for the customer in its path. A list succeeds only for that customer or an
  administrator, and has only that customer's statements.
- What a download finds, or why it's refused, depends on that one upload. It doesn't depend on any
  other statement, or on how this one is stored.

**Where the proofs stop:**
- They go by the holds, the period and the purge's order as they're saved, and by the server's clock.
  That what's saved is what the administrator asked for, such as a hold's dates or a dry run, is only
  tested.
- They say what a deletion, a move or an upload does when it's carried out. That a good request is
  carried out, that its reply says so truly, and that nothing panics, are only tested.
- They say nothing of how long a request takes, or of how well a base is chosen.
- They trust the store's library, and assume that the saved counts and sizes were right to begin
  with (src/books.stet). That's proved for a new archive, but nothing audits an existing data folder.
  They don't cover restoring a backup, which loses later holds.

**Checked on every change,** which saves nothing if a check fails:
- Each statement that's saved or moved rebuilds to its upload's SHA-256. A whole download is
  checked against that too.
- A base doesn't change or go while its family has members.
- Saved differences are smaller than their file.
- A statement is never replaced by another, and the totals change by just what was added or removed.
- No statement is removed while it's held, or moved out from under a hold. Only an administrator, or
  a purge that covers it, removes one.
- Only an administrator sets the period, places or releases a hold, or orders a purge.
- A purge's order never changes, and one that has ended stays as it ended. Unless it's a dry run, its
  `deleted` counts just the statements that it removed.
- Each upload or move is marked as coming after every purge so far.

**Only tested:**
- Refusing an upload whose body is only part of a file, or is encoded.
- That an ETag is its statement's SHA-256, and that If-Match refuses a weak tag or a malformed list,
  and accepts a good one.
- Sign-in, revoking a key, and each route's role.
- Reading a Range header, and turning what's read into a reply, such as a download's body and headers
  or the administrators' reports.
- The order of a deletion's or a move's refusals, when a purge is refused, and that a hold can't be
  seen by a customer or a mailer.
- That a crash leaves a moved statement at just one of its paths, and that a request can reach any
  path that a move accepts.
- That a purge reaches every statement just once, that canceling stops it, and its counts of those
  that it spared or would delete.
- What the log says, and that it holds no token, key or statement.
- That a list has just the statements between its dates, and that its cursor and the other routes say
  nothing of other customers.
- Finding similar files, when reviews happen, the quality of proposals, and withdrawing stale ones.
- That a base that's too large for a file isn't even read for it.
- That the members of a deleted base stay about as small as they were.
- That conversions, deletions and purges finish, go on from their place after a restart, and don't
  wait for a clock that has been set back.
- That this build reads the data that the first one saved (test/support/old_data).

The tests compare generated histories with a plain archive, and simulate crashes, power failures,
full and failing disks, and races. test/largest.stet runs the built server on 8 MiB files,
test/long_mailing.stet on 100,100 uploads with idempotency keys, test/purge.stet on a purge of half of
40,000 statements, test/move.stet on a move during a purge, test/deleted_base.stet on the base of
5,000 that another layout has joined, slow/after_large.stet on a mailing that follows a large
statement, slow/many_layouts.stet on 20 layouts in one mailing, slow/shared_fonts.stet on 14 layouts
that differ by 1%, and slow/million.stet on a million statements.

In the last, on four cores, 20.2 GB of statements came to 239 MB of bases and differences, in a
data folder of about 650 MB. The server took 2,300 uploads a second, in about 110 MB of memory.
Later runs took 1,700 to 5,900 a second, so the speed varies a good deal from run to run.

With `CUSTOMERS=100000`, test/purge.stet purges half of 200,000 statements, with their base. That
took 43 s, and freeing the base 20 s more. With 20 layouts, the purge took about 90 s.

Moving an 8 MiB statement took 13 to 35 ms, and 140 ms for the one with the most differences.
