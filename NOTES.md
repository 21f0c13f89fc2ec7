# Notes
These rules are about the files that the matcher has taken in, and the decisions that it has applied. "Limits" in README.md says what it can miss.

## Rules that must always hold
1. A return is only matched to an original with the same trace number and the same amount. An original is never matched to more than one return, however the files interleave, and a match is never changed, even by a decision.
2. I'm never told to present a payment more often than its reason code allows, and never at all after a final code for the right amount, whatever I decide. Nor am I told to present one that's in doubt, in whatever order its files came.
3. A payment that isn't in doubt keeps every retry that its codes and its presentations leave it, until a `no_retry` is applied to it. Then it's never offered again.
4. A return is never lost. One that comes early is held, and is matched as soon as its original arrives. It only leaves the worklist by my decision, and no decision hides one that's collected after it. A `close` or a `void` that I send again in another file is a new decision.
5. Stopping the matcher at any moment, or sending it the same file twice, loses nothing and counts nothing twice. Neither a stop nor a recovery changes a match, or what comes of a decision that was already collected.
6. A retry that I've recorded counts exactly once, even in doubt. Only a new `not_sent` row takes it back, and that changes no other line.

## Other rules

### Files
- Trace numbers are digits, of any length, and are compared as written, so 007 isn't 7.
- An amount may be zero, but not negative, and has at most two decimal places. A reason code may be in either case.
- One bad row rejects its whole file, even if an older matcher took the same file in. In a decisions file, only an unknown decision makes a row bad. A cell that can't be on the worklist just names no line.
- A link, a folder, a pipe or an unreadable file in an inbox is rejected. A folder that the matcher may not move is listed as rejected, but stays in its inbox. A file that it may not move stops it.
- A round collects each kind of file in order of name.
- A collected file keeps only the first 200 bytes of its name. A serial number follows the time where that keeps names apart, or in the order that they were collected. If the clock has gone back, the time is the latest in working/ or done/.
- `--once` leaves a file that's still being written, logs that, and exits with 0.

### Tries and codes
- "The right amount" is the standing original's. A return for another amount doesn't use up the original, and its code has no effect unless it causes a doubt. So a void refused original may leave a retry, even if a final code came back for its amount.
- A second return for the right amount isn't matched, but its code counts: the strictest code that a payment has had decides.
- A refused original still counts as a presentation of its payment, unless it repeats the standing one's amount and payment, or is void.
- If the presentation that stood for a recorded retry is made void, the retry still counts. The next presentation stands for it, and until then `not_sent` can take it back.

### Decisions
- A `retried` that names the line which a doubt has replaced takes the payment's `needs_review` line, as if it had named that. It's applied even if the doubt is a refused original that counts as a try, such as `101,52.00,inv-1` after `101,25.00,inv-1`. No other decision can name the replaced line.
- A `no_retry` row takes no line but its payment's own, so another row may still take an `unmatched` or `refused` line that it names. Nor does it close a line that an earlier row of its file took, though the payment gives up its retries.
- A `void` row names a closed line once the like lines that were open have been taken, even by rows of its own file. It never takes a line that's already void, though it can take a later one like it.
- An old `not_sent` row takes no line, so a new one later in its file still can. Comments are compared as written, apart from blanks around them and a `'` that decided.csv added. The rows of a rejected file don't count as earlier ones.
- If a payment id or a reason could be read with or without its `'`, the reading that names a line is used, then one whose payment has an original. If both do, the `'` is taken for the worklist's.

### The two sheets
- A payment's line shows its returned presentation with the highest trace number, where a longer one counts as higher. Lines are in order of status, and then of trace number as text.
- A note that counts what came back also counts all the retries of that payment that were ever taken back, if there are any. A `needs_review` note counts neither. If several trace numbers cause the doubt, it names the first of them as text.
- decided.csv has amounts with two places, reasons in upper case and decisions in lower case. Its cells get a `'` as the worklist's do. Changing it has no effect, and lasts until the worklist is next written.
- The watching matcher goes by the worklist's bytes, so touching it isn't a change. Removing it is, and so is making it read-only or unreadable.
- Whenever either sheet is written, a link, a pipe or an empty folder in its place is removed. So is a file that its owner may not both read and write, even if the matcher is root, or that the matcher may not save over. The new one has the usual permissions, and any other keeps its own.

### The drop folder and the ledger
- Only one matcher runs on a folder. One on another machine is only kept out while .lock is left in place.
- The matcher only ever changes the folder that it started in. If that's moved, or its path comes to lead to another, it finishes the round there and exits with 1.
- The drop folder may be reached through a link, but the ledger and the folders in it may not be links.
- batches/, returns/, decisions/, done/ and rejected/ may be removed, even in the middle of a round, so long as it's left to the matcher to make them again.
- The matcher goes by the tally to tell that the ledger is missing or out of date, so it can't tell if the tally was put back from the same backup. With no tally, it only notices a missing ledger while done/ has files.
- A ledger from before there were checksums is saved again at once with one. Damage that it already had may go unnoticed, and the older matcher can't read it afterward.
- The log is written before the ledger is saved, so after a crash it may repeat some lines.
