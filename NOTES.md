# Notes

## Open questions
SPEC.md is a brief, so these were decided here. The owner may want another answer.

- **How do reports arrive?** As lines that something else adds to a file. Nobody types counts into the screen.
- **What are an election's seat rules?** A series of divisors, an optional threshold within each district, and each district's number of seats. There are no national thresholds or levelling seats.
- **Can a correction take a safe seat?** Yes. "Safe" is about the uncounted ballots, and takes the latest report as true. No bound can cover a report that was wrong, so every correction is put before an editor.
- **Who settles a tie?** Not this program. A tied seat stays tied until a report changes the votes.

## Rules that must always hold
1. Seats go to the highest quotients, compared exactly, and every seat is accounted for once.
2. A tie is shown as a tie. No party gets a seat by its place in a list.
3. A seat that's called safe can't be lost, or even tied, however the uncounted ballots fall.
4. A corrected report replaces the earlier one. Votes are never added twice, and a late copy of an old report never undoes a correction.
5. An acknowledgement covers only what the editor was shown.
6. A snapshot shows one moment, its totals are the sums of its districts, and it has no change that an editor hasn't acknowledged.
7. A saved snapshot is whole, and is never overwritten.
