# Notes

## Open questions about the spec
- **Does "by range" mean bytes or dates?** Both work: a download takes a Range header, and a
  customer's list takes a range of dates.
- **Does a proposed base need approval?** "Proposes" is taken to mean that it does, so nothing is
  converted until an administrator accepts. The exception is a family whose base was deleted.
- **When do a deleted base's bytes have to be gone?** Its statement can't be fetched from the moment
  it's deleted. Its bytes are kept until the statements that depend on it have been moved off it,
  which starts at once.
- **May administrators read statements?** They may list and delete them, but only the customer can
  download one. An administrator does issue the customers' keys, and so could use one.

## Rules that must always hold
1. I get back exactly the bytes that were uploaded, whichever range I ask for.
2. Reading my statement takes at most one base.
3. A statement is never stored as differences that are as large as the file itself.
4. Deleting someone's statement never damages mine, even if it was my statement's base.
5. A conversion that's interrupted loses nothing, and goes on from where it stopped.
6. No other customer can see my statements.
7. The savings that administrators see add up to what's stored.
