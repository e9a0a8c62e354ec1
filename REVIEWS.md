# Reviews

## 2027-01-09, at 0edc14e

Two bugs, one of space and one of speed. No statement was lost, damaged or shown to the wrong caller.

### Bugs

**1. Deleting one 20 KB statement makes the archive 69 times as large.**
- Input: each file is the same 4,000 random bytes, then 16,000 random bytes that belong to its
  layout, then a line such as `Customer 17`. On a new archive, upload 5,000 of one layout, and then
  64 of another. /savings has `stored_bytes` 1,159,918, and no proposal is waiting. Delete the first
  statement, which is the base, and wait until every family has a representative.
- Right answer: about 1.2 MB still. The other 4,999 of that layout differ from each other by a few
  bytes, and SPEC.md asks for a well-chosen representative. NOTES.md lets one of the latest members
  found a family, but no owner would want a deletion to undo most of the savings. Without the 64,
  removing the base takes the archive from 133,880 bytes to 132,621.
- What it did: `stored_bytes` rose to 80,174,176, with no warning. Each of the 4,999 now takes about
  16,000 bytes, where it took about 23. A purge that removes just that base does the same. A
  proposal then appears, and the space comes back only if an administrator accepts it.

**2. After one large statement, a mailing of small ones takes minutes in place of seconds.**
- Input: text statements that each have a customer's line, 3 KB of heading, rows of transactions
  (56 bytes each, with a random date, reference and amount) and 17 KB of small print. On a new
  archive, upload one with 145,000 rows (8.1 MB, within the limit). Then upload 20,000 with 10 rows
  (21 KB each), eight at a time.
- Right answer: about 8 s. The same 20,000 took 7.6 s on an archive without the large one.
- What it did: it took 207 s. The large one stayed the base of them all, and no other was proposed,
  so later mailings have no way out but to delete it. Downloads took six times as long.
- It depends on the text. With random words for the heading and small print, a small statement
  joined the 8.1 MB one in 2 layouts of 20, so try several until /savings shows one family. With a
  1 MB statement first, that was 13 of 20, and uploads took about twice as long.

### For the owner to decide
README.md or NOTES.md allows each of these. I saw each happen, and each could hurt someone.
1. **Restoring a backup can destroy a held statement.** I copied the data during a purge of 8,000,
   and then placed a hold, which spared its statement. Started on the copy, the server finished the
   purge in 2 s, and deleted that one too. Should a restored purge wait for an administrator?
2. **Restoring a backup brings back a revoked key.** It downloaded its customer's statement again.
   README.md's steps for a restore don't mention keys.
3. **A misdirected statement that's held stays with the wrong customer.** Moving it to the right one
   gets 409 `held`, as does deleting it, and the wrong one can still download it. Releasing the hold
   to move it leaves all that the hold covered unprotected meanwhile. This is NOTES.md's open
   question.
4. **A crash leaves deletions out of the log.** A purge of 15,000 that was killed 29 times counted
   them all, but logged 14,552. Nothing names the other 448, for an auditor or after a restore.
5. **A move gets around two rules for administrators.** One can move a retained statement to 2001,
   and delete it with no `?correction=true`. One can also move any statement that isn't held to a
   made-up customer, download it with that customer's key, and move it back. Its real customer's key
   still works, so only the log shows it.
6. **A deleted statement's text stays on the disk for a while.** It was readable in the data folder
   five seconds after its deletion, so a backup that's taken then may have it.

### What I tried, and found right
All of it was through the built server.
- About 230,000 random uploads, deletions, moves, holds, purges, reviews and commands to proposals,
  with over 700 kills, against a plain model of the replies, lists, bytes, ranges and counts.
- Eight callers uploading, moving, deleting and downloading at once, during conversions and across
  20 kills. Each of 30 interrupted moves left its statement at just one path. Of 16 simultaneous
  moves of one statement, one succeeded.
- Most routes as a stranger, another customer and a mailer. Revoked keys, repeated idempotency keys,
  and another customer's cursor.
- The longest and oddest names, years 0000 and 9999, the last retained day, malformed JSON, repeated
  and malformed headers, 26 media types, ranges at each edge, an empty file and a body cut short.
- 8 MiB files that are repetitive, or have the most differences, as bases, successors and
  candidates, and 24 large uploads at once.
- A second server on the same data, and a table or journal cut short. Each refuses to start.

I didn't try a full disk, or a change of the clock.

## 2027-01-09, a second review, at 1d572eb

This looked where the first didn't: many layouts in one mailing, the clock, a full disk and damaged
files. Three bugs, two of space and one that stalls background work. No statement was lost, altered
or shown to the wrong caller. The code is the same as at the first review, so its two bugs stand.

### Bugs

**1. When 20 layouts are mixed in a mailing, the archive is 148 times too large, and no proposal
stands.**
- Input: each file is the same 4,000 random bytes, then 16,000 random bytes that belong to its
  layout, then a line such as `Customer 17`. On a new archive, upload 5,000, one at a time, where
  customer `i` has layout `i % 20`. Then ask for a review of the family. Nothing is deleted.
- Right answer: proposals that lead to 20 families and about 0.5 MB. Each statement is nearly
  identical to 249 others, and SPEC.md says that such families are discovered. Uploaded a layout at a
  time, as many such files got 19 proposals, and came to 512,654 bytes. NOTES.md lets a review miss
  "drift that's thinly spread", but here 95% of the members have the wrong base.
- What it did: one family, with `stored_bytes` 76,191,130. Five proposals were made and canceled
  during the upload, and further reviews made none. So an administrator has nothing to accept, and
  nothing says that 99% of that space could be saved.
- With each customer's layout drawn at random, I accepted every proposal, and reviewed every family,
  until no more came. Four runs of five ended at 51 to 77 MB, and one at 0.5 MB. With 40 layouts, both
  runs ended at over 76 MB. With 12, both came out right.

**2. With text, conversions scatter 20 layouts over hundreds of families, and most stay large.**
- Input: each file is a customer's line, 16,000 bytes of random words that belong to its layout, five
  rows of transactions (60 bytes each, with a random date, reference and amount), and 4,000 bytes of
  small print that all share. On a new archive, upload 1,000 of each of 20 layouts, a layout at a
  time, so that they aren't mixed as in bug 1. Accept each proposal, and let it finish. When none is
  left, review every family, and go on until that brings none in 30 s.
- Right answer: about 20 proposals, and 6 or 7 MB. On an archive where each layout already had its
  base, 20,000 such statements took 7.2 MB as they arrived. NOTES.md lets any statement move if it
  gets smaller, but no owner would want to approve hundreds of conversions for this result.
- What it did: three runs took 123, 247 and 180 proposals, and ended at 142, 98 and 90 MB, down from
  310 MB. Each run's first conversion moved 6,200 to 8,400 statements, though a layout has just 1,000.
- It depends on the order of approvals. Accepting all that were waiting at once took 115 to 150, and
  ended at 26 to 43 MB. With the layouts mixed at random, it took 278, and ended at 206 MB.

**3. Setting the clock back stalls purges, conversions and the freeing of a base, for as long as the
step back.** I saw this in scenes that run the committed `main` on the simulated clock.
- Input: set 7 years, upload 400 statements dated 2010-01-31, and order a purge through 2010-12-31.
  Before it has finished, `move_clock(-24h)`, as when a fast clock is put right. A slow disk, until
  the clock has moved, keeps it from finishing first.
- Right answer: it's done in seconds. The statements are expired by either clock.
- What it did: it was still `running`, with `deleted` 0, after 70 minutes and a restart. It was done
  a day later. An accepted proposal likewise stayed `converting` at 0% for 23 hours, through a pause,
  a resume and a restart, and had finished two hours after that.
- Deleting a base while the clock is a year fast, and putting it right at once, left 398 members on
  the deleted base two days later. NOTES.md says that their move "starts at once". Until it ends, the
  deleted statement's bytes are kept, and there's no route to hurry it.

### For the owner to decide
1. **`POST /purges?dry_run=true` really purges.** With `{"through": "2010-12-31"}` as the body, it got
   202, and deleted the statement. README.md puts `dry_run` in the body, where a misspelling gets 400,
   but a deletion's `correction=true` goes in the query, so the slip is easy. It can't be undone.
   Should a purge refuse a query?
2. **A cursor that isn't valid starts a list again.** A customer's list with `?cursor=zz` got 200 and
   the first page, so a client that mangles one sees statements twice, with no error.
3. **The largest statements need much more memory than the 110 MB in README.md.** With
   `STET_MEMORY=256M`, 16 of 20 uploads of 8 MB, four at a time, got 500 or 507. With 1G, all were saved.

### What I tried, and found right
- In a scene, on a full disk: a repeated upload, a hold, a new key, a move and a purge of 400, with a
  kill and a power failure, and then an upload once there was room.

The rest was through the built server.
- Bits flipped in two table files. Of 30,000 downloads by range, 4 got 500, and none had wrong bytes.
  A data folder that's reached through a link.
- Purges of 20,000 that were uploaded in the order of their paths, in reverse and at random, and one
  across 55 clean restarts. Each counted and logged all 20,000. A purge past 2,000 holds.
- 300 text statements of 8 MB in one family, with their reviews. Deleting two of four such bases kept
  other uploads waiting for a second at most. 100,000 unrelated files, at a nearly steady speed.
- Chunked uploads at and over the limit, and one cut short. A gzip transfer coding, HEAD, If-Range,
  odd dates and periods, and an idempotency key that's reused for another 8 MiB file.

I didn't try a real full disk or a real clock, or the backups that `stet deploy backup` makes.
