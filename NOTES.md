# Notes

## Open questions
- **What do the files look like?** The spec gives no format, so both kinds are CSV. NACHA's fixed-width files aren't read.
- **How is a re-presentment recognized?** An original can be returned only once, so a re-presentment has to be a new original with a new trace number. We take it that the billing system gives each payment an id, and repeats the id when it presents that payment again.
- **Are trace numbers ever reused?** We take it that they aren't. The first original with a number stands, and a later one is refused and shown to the clerk.
- **What's the full table of reason codes?** The spec names two reasons. We use the ACH codes: R01 and R09 allow two retries, and every other code, known or not, is final.
- **When is a line of the worklist finished with?** The spec gives the clerk no way to tick one off, so final failures and refusals stay on it.

## Rules that must always hold
1. A payment that we sent is never matched to more than one return, however the files interleave, and a match is never changed.
2. A return is only matched to an original with the same trace number and the same amount.
3. I'm never told to present a payment more often than its reason code allows, and never at all after a final code.
4. A return is never lost. One that comes early is held, and is matched as soon as its original arrives.
5. Stopping the matcher at any moment, or sending it the same file twice, loses nothing and counts nothing twice.
