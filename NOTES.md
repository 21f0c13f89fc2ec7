# Notes

## Open questions
- **Is a `retried` applied if the doubt is a refused original that counts as a try,** such as `101,52.00,inv-1` after `101,25.00,inv-1`? We take it that it is: the line "but for the doubt" is the one that the payment would have if what causes the doubt were void. The refused original is taken for that retry, as it would be had it come after the decision, so the retry counts once. If the row were ignored, making the original void would offer a retry that's already out, against rule 9.

## Rules that must always hold
1. A payment that we sent is never matched to more than one return, however the files interleave, and a match is never changed, even by a decision.
2. A return is only matched to an original with the same trace number and the same amount.
3. I'm never told to present a payment more often than its reason code allows, and never at all after a final code for the right amount, whatever I decide.
4. A return is never lost. One that comes early is held, and is matched as soon as its original arrives.
5. Stopping the matcher at any moment, or sending it the same file twice, loses nothing and counts nothing twice.
6. I'm never told to present a payment that's in doubt, in whatever order its files came.
7. A payment that isn't in doubt keeps every retry that its codes and its presentations leave it, unless I've marked it `no_retry`. Then it's never offered again.
8. A return only leaves the worklist by my decision, and no decision hides one that comes after it.
9. A retry that I've recorded counts exactly once, even in doubt, and only a new `not_sent` row takes it back.
10. Taking back a retry changes no other line.
11. Neither a stop nor a recovery changes a match, or what comes of a decision that was already collected.

## Other rules
- Trace numbers are digits, of any length, and are compared as written, so 007 isn't 7.
- An amount may be zero, but not negative, and has at most two decimal places. A reason code may be in either case.
- A code of fewer than three characters that's already in the ledger is final, like any unknown one, so for another amount it causes a doubt. If the file that it came in is sent again, it's rejected and not skipped, though its rows stay in the ledger.
- One bad row rejects its whole file. So does being a link, a folder or a pipe, or unreadable. A folder that the matcher may not move is listed as rejected, but stays in its inbox. A file that it may not move stops it.
- A collected file keeps only the first 200 bytes of its name. A serial number follows the time where that keeps names apart, or in the order that they were collected. If the clock has gone back, the time is the latest in working/ or done/.
- A file with the same bytes as an earlier one of its kind is skipped, whatever its name.
- Files are taken in the order that they're collected, even after a stop. A round collects each kind by name, and its decisions last. The first return with the right amount is the one that's matched.
- A return for the wrong amount doesn't use up the original. Its code has no effect on the payment, unless it's final and so puts the payment in doubt.
- A second return for the right amount isn't matched, but its code counts: the strictest code that a payment has had decides.
- If several trace numbers put a payment in doubt, its note names the first of them as text.
- The first original with a trace number stands, and a later one is refused. That still counts as a presentation of its payment, unless it repeats the standing one's amount and payment, or is void.
- A retry counts once it's recorded as `retried` or its batch has been taken in, whichever comes first. If the presentation that stood for a recorded retry is made void, the retry still counts, and the next one stands for it.
- A `retried` that names the line which a doubt has replaced takes the payment's `needs_review` line, as if it had named that. No other decision can name the replaced line.
- `not_sent` takes back a recorded retry that no presentation in a batch stands for, even if a void one did. The line is `re_present` again with the retries that it had before, and comes back if it was closed. No other decision can be undone.
- An old `not_sent` row takes no line, so a new one later in its file still can. Comments are compared as written, apart from blanks around them and a `'` that decided.csv added. The rows of a rejected file don't count as earlier ones.
- A note that counts what came back also counts all the retries of that payment that were ever taken back, if there are any. A `needs_review` note counts neither.
- "The right amount" is the standing original's. So a void refused original may leave a retry, even if a final code came back for its amount.
- In a decisions file, only an unknown decision makes a row bad. A cell that can't be on the worklist, such as an amount that isn't a number, just names no line.
- A `no_retry` row takes no line but its payment's own, so another row may still take an `unmatched` or `refused` line that it names. Nor does it close a line that an earlier row of its file took, though the payment gives up its retries.
- A `void` row names a closed line once the like lines that were open have been taken. A void line can't be named again.
- If a payment id or a reason could be read with or without its `'`, the reading that names a line is used, then one whose payment has an original. If both do, the `'` is taken for the worklist's.
- decided.csv has amounts with two places, reasons in upper case and decisions in lower case. Its text is marked with `'` as the worklist's is. Changing it has no effect, and lasts until the worklist is next written.
- A payment has one line, which shows its returned presentation with the highest trace number, where a longer one counts as higher. Lines are in order of status, and then of trace number as text.
- Only one matcher runs on a folder. One on another machine is only kept out while .lock is left in place.
- The matcher won't start if the ledger can't be read, doesn't agree with its checksum, or is missing or out of date. It goes by the tally for that, so it can't tell if the tally was put back from the same backup. With no tally, it only notices a missing ledger while done/ has files.
- A ledger from before there were checksums is read, and saved again at once with one. Damage that it already had may go unnoticed, and the older matcher can't read it afterward.
- batches/, returns/, decisions/, done/ and rejected/ may be cleared away at any moment, even in the middle of a round. They're made again.
- The matcher only ever changes the folder that it started in. If that's moved, or its path comes to lead to another, it finishes the round there and exits with 1.
- The drop folder may be reached through a link, but the ledger and the folders in it may not be links.
- The watching matcher goes by the worklist's bytes, so touching it isn't a change. Removing it is, and so is making it read-only or unreadable.
- Whenever the worklist or decided.csv is written, a link, a pipe or an empty folder in its place is removed. So is a file that its owner may not both read and write, even if the matcher is root, or that the matcher may not save over. The new one has the usual permissions, and any other keeps its own.
- `--once` leaves a file that's still being written, logs that, and exits with 0.
- The log is written before the ledger is saved, so after a crash it may repeat some lines.
