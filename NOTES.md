# Notes

## Open questions about the spec
None.

## Rules that must always hold
1. I get back exactly the bytes that were uploaded, whichever range I ask for.
2. Reading my statement takes at most one base.
3. A statement is never stored as differences that are as large as the file itself.
4. Deleting someone's statement never damages mine, even if it was my statement's base.
5. A conversion that's interrupted loses nothing, and goes on from where it stopped.
6. No other customer can see my statements.
7. The savings that administrators see add up to what's stored, during a purge too.
8. My statement stays until an administrator deletes it, moves it, or orders a purge that covers it.
   No other background work removes it, and every later build can read it.
9. A deletion that names one version of a statement never removes another.
10. A held statement is never removed, by any route or background work. No move takes it out from
    under a hold.
11. A purge removes only expired statements that its order covers. Every other comes back byte for
    byte, even if its base was purged.
12. A retained statement is removed only as a correction that names its ETag.
13. Customers and mailers see no sign of a hold.
14. A moved statement comes back byte for byte at its new path, and every other statement is as it
    was.
15. Even after a crash, a moved statement is at one of its two paths, never both or neither.
16. A request to change something is never carried out with a parameter of its query ignored.
17. A purge, a conversion that isn't paused, and the freeing of a deleted base never wait for the
    clock to catch up.

## Other rules
- "By range" means both bytes and dates: a download takes a Range header, and a customer's list
  takes a range of dates.
- Administrators list and delete statements, but only the customer can download one. An
  administrator does issue the customers' keys, and so could use one.
- A customer's id, a file's name and a hold's name have 1 to 128 letters, digits, dots, hyphens or
  underscores. A path with any other gets 404, or 400 if it has a `%2F`, or a part that's just `.`
  or `..`.
- A customer needs no account before statements are uploaded for them. Nothing limits how much
  staff may upload, apart from the disk.
- A PUT, POST or DELETE gets 400 if its query has a parameter that its route doesn't take, even
  after a semicolon. Only a statement's deletion takes one, `correction`. That refusal comes after
  401 and 403, and before a missing statement's 404, or any 409, 412 or 415. Reads ignore them.
- An upload's body is the whole file. One with a Content-Range gets 400, and one with a
  Content-Encoding other than `identity` gets 415.
- To correct a statement's bytes, delete it and upload it again. A deletion that may be sent twice
  needs an If-Match or an Idempotency-Key, or it could remove the correction. Uploads ignore
  If-Match.
- A deletion with If-Match goes ahead only if that's `*`, or lists the ETag of the statement that's
  stored at that moment. Otherwise it gets 412 and changes nothing, as it does if the header is
  empty, or any part of it is malformed. A weak tag never matches. A missing statement gets 404,
  whatever the header says.
- A deletion's refusals come in this order: 400 for its query, 404, 412, 409 `held`, 409
  `retained`. None changes anything.
- A statement is retained through its own date plus the period's years, in UTC, and is expired from
  the next day. In a year with no 29 February, the 28th is used. With no period, it's neither.
- The period can be made longer or shorter, but not unset. Earlier builds' archives open with no
  period and no holds.
- A deletion is a correction if it has `?correction=true` and an If-Match that lists the ETag,
  whether or not the statement is retained. With `*`, no If-Match or any other value of `correction`,
  it's a plain deletion.
- An administrator moves a statement to correct its customer, date or name. A field that's left out
  or null stays as it was. The old path then gets 404, and is free for another upload.
- A moved statement keeps its bytes, ETag, media type and `uploaded_at`, and its place in its family,
  even as the base. So the savings don't change, and families and proposals show its new path.
- A move is a correction, so it needs an If-Match that lists the ETag, and `*` won't do. It may move
  a retained statement, whose new date then decides how long it's retained.
- A move's refusals come in this order: 400 for a bad body or the same path, 404, 412, 409 `exists`
  even if the bytes are the same, 409 `held`. None changes anything. A customer or a name that's just
  `.` or `..` is bad in the body too, since no path could reach the statement afterward.
- A held statement moves only to a path that each of its holds covers too.
- A hold covers its customer's statements in its inclusive range of dates, even those uploaded or
  moved there later. A date that's left out or null leaves that end open. A held statement can still
  be converted, and its base can still be deleted.
- A purge covers the statements dated through its day that were there when it was ordered. One that's
  uploaded or moved afterward, even as a correction, is from then on neither deleted nor counted.
- A purge is refused with 409 unless a statement of its day would be expired, or while another runs.
  A dry run counts as a running purge.
- A purge goes on if the administrator who ordered it loses their token. Any other can cancel it.
- A purge spares a statement that's held or retained when its turn comes, and that one waits for
  another purge. Nothing is deleted merely because it expired or was released.
- If the clock is set back, a purge goes by the new time, and so spares whatever is retained again.
- A purge goes on after a crash, and counts nothing twice. Canceling it is final, and can be
  repeated. It affects families and proposals as any deletion does.
- A write that repeats an Idempotency-Key within a day isn't done again, even if it's an upload
  whose statement has since been deleted.
- The log names each deleted statement's customer, date and name, and the administrator. It says
  if that was a correction, and names any purge. No line holds a token, a customer's key or a
  statement's contents.
- The log gives each move's two paths in full, with the ETag and the administrator.
- The log says who set the period, or placed or released a hold, and what changed. Repeating a hold
  changes nothing, and gets no such line.
- Another customer's statements get 404, and a customer is never told how theirs are stored.
- A download has the upload's Content-Type, except that HTML, CSS and scripts are sent as plain
  text, and a multipart or malformed type as application/octet-stream.
- A request for several byte ranges gets the whole file.
- A file joins a family whenever that's smaller than storing it whole, however slightly, unless the
  base is too large for it (README.md). It's compared with the three bases that its fingerprints say
  are most like it. If more than three look alike, the oldest of those takes the third place.
- A file prefers a newer base to an older one only if that's clearly better. Its differences have to
  be a tenth smaller, or be smaller and copy more in passages of 64 bytes or over, by 0.5% of the
  file. So the statements of a layout that has no base stay together.
- Among 20 layouts that each have 1% of their bytes to themselves, a statement finds its own
  layout's base, whichever build stored that. README.md says where sampling fails.
- A file of under 32 bytes has no fingerprints, and is stored whole. Files are compared as they're
  sent, so compressed or encrypted ones save little.
- A family is one base and the statements that use it. So an accepted proposal founds a new family,
  and only those for which its base is clearly better move there. Families aren't merged.
- A family is reviewed when 8, 16, 32, 64 and 128 statements have joined it, then after every 256,
  and when a conversion finishes. Deleting any of its statements brings on a review too, while a
  proposal is waiting to be accepted or another review is under way.
- A base is proposed if it shrinks a sample's differences by a tenth, and is estimated to save more
  than it costs. The estimate comes from a few dozen statements, so it's rough, and drift that's
  thinly spread may be found by one review and missed by the next.
- If that finds nothing, a review looks among 128 members for some that differ from the base in the
  same way, and takes those as its sample. README.md says when that misses a layout.
- A proposal needs an administrator's approval, so nothing is converted until one accepts it. Only
  the members of a deleted base move unasked.
- A family has one open proposal. While it's waiting, every review estimates its candidate afresh,
  beside any others that it tries. The proposal takes the best of them, with the new estimate, or is
  canceled if none qualifies. The waiting candidate wins a tie. Until a review has finished, the old
  estimate is shown, and the proposal can be accepted.
- A review never cancels or alters a proposal that has been accepted, even if it's paused.
- Deleting a proposal's candidate, or either of its bases, cancels it, even if it's paused. A
  canceled conversion keeps what it has moved.
- If a conversion's new base has itself moved to a later one, its next step cancels it.
- When a base is deleted, the member that has the most of it founds a new family, and the rest are
  stored again. Until they all have been, the old family is listed with no representative. That
  successor is one of the 64 latest, unless one of 512 from across the family is clearly better.
- Whenever a deleted base's members have grown in moving by as much as another base would cost, one
  of those that grew founds a family too. Growth of up to a tenth doesn't count.
- A deleted base can't be fetched from the moment it's deleted. Its bytes go once the statements
  that depend on it have moved, which starts at once.
- On a full disk, uploads get 507, and downloads, moves, deletions and purges go on. But deleting a
  shared base of over about 600 KB may get 507, which harms nothing. It can go once there's room, or
  after its members. A purge removes such a base anyway, after a few seconds, and its members move
  once there's room. Its successor is chosen then, so an upload just before may found a second
  family for that layout. The same can happen if a purge's step is over 2 s late for any other
  reason.
- Deleted bytes can stay in the store's files until it next merges them.
- The sizes that administrators see count bases and differences, and not the store's own overhead.
