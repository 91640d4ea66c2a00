# Notes

## Open questions
SPEC.md is a brief, so these were decided here. The owner may want another answer.

- **How do reports arrive?** As lines that something else adds to a file. Nobody types counts into the screen.
- **What are an election's seat rules?** A series of divisors, an optional threshold within each district, and each district's number of seats. There are no national thresholds or levelling seats.
- **Can a correction take a safe seat?** Yes. "Safe" is about the uncounted ballots, and takes the latest report as true. No bound can cover a report that was wrong, so every correction that's added to the feed is put before an editor.
- **What if a correction comes with the same number as the report that it corrects?** It's refused and put before an editor, since nothing says which of the two is right. The earlier figures and their safe seats stay up until a higher number comes, or the line is mended, and once the refusal is acknowledged a snapshot publishes them. The other answer is to let the later line win, but then a late copy could undo a correction.
- **Is a line that's edited in place a correction?** No. Its new figures are used, but a report is only compared with the one before it in the feed. So lowering a party's votes that way needs no acknowledgement unless it moves a seat, a safe seat, a tie or which report is the latest correction. Flagging it would mean saving the votes with each acknowledgement.
- **Should a half-written last line hold up a snapshot?** It doesn't, since a busy feed often has one. But a line that's never finished, such as a correction that lacks its last brace and its newline, is then only a warning on the screen, and snapshots don't mention it. A stricter desk would refuse `s` until the line is whole, or list the line in the snapshot.
- **When has an editor been shown a change?** When it's in the review that they opened. `A` covers rows that they haven't scrolled to, and keys can be typed before the list is drawn. No key scrolls within a change that's taller than the list, which at 80 by 24 takes over 40 parties moving in one district. A stricter desk would have each change scrolled into sight first.
- **Should the gap allow for a third party falling below the threshold?** It doesn't: it's the votes that pass the last seat's quotient. With 20 seats, D'Hondt, a 5% threshold and votes of 5,900, 3,600 and 500, the gap is 334, though one more vote for either large party would cost the third its seat. That seat isn't called safe. The other answer is the fewest votes that move any seat.
- **Who settles a tie?** Not this program. A tied seat stays tied until a report changes the votes.

## Rules that must always hold
1. Seats go to the highest quotients, compared exactly, and every seat is accounted for once.
2. A tie is shown as a tie. No party gets a seat by its place in a list.
3. A seat that's called safe can't be lost, or even tied, however the uncounted ballots fall.
4. A corrected report replaces the earlier one. Votes are never added twice, and a late copy of an old report never undoes a correction.
5. An acknowledgement covers only what was in the review that the editor opened.
6. A snapshot shows one moment, its totals are the sums of its districts, and it has no change that an editor hasn't acknowledged.
7. A saved snapshot is whole, and is never overwritten.

## Other rules
- Exactly the threshold is enough. A party with no votes never gets a seat, and seats are "undecided" until some party qualifies.
- The last seat is the one with the lowest winning quotient. The nearest challenger is the other party that needs the fewest new votes to pass it, which may not be the one with the next highest quotient. Parties that are level are all named.
- The gap is in new votes, and not votes that switch sides. It's enough to win and not just to tie, and includes reaching the threshold.
- The gap is shown even if fewer ballots than that are left.
- A report is a correction if any party's votes fall, or if its counted and uncounted ballots add up to more than the earlier report's did.
- A change is a difference from what was last acknowledged in a district's seats, safe seats, tie or latest correction. Votes that move none of those need no acknowledgement.
- "SAFE SEAT WITHDRAWN" means that a party has fewer safe seats in a district than were acknowledged. Such changes are listed first.
- A review lists the changes as they were when it was opened. `A` acknowledges that whole list, including any part that's scrolled out of sight.
- A line that can't be used is refused, and has to be acknowledged like a change. That includes a report that first arrives after a higher number. If the line's text, place or reason changes, it has to be acknowledged again. An exact repeat of an accepted report is ignored, and so are blank lines and a report's unknown fields.
- A last line with no newline is waited for if it's JSON that stops too soon. One that has a mistake in it is refused at once.
- The screen shows what the feed holds now, so editing or removing a line takes effect. If the feed can't be read, or vanishes, the last figures stay up with a warning, and no snapshot can be saved.
- A missing feed is only taken for one that's yet to come if this run has read nothing from it and nothing has ever been acknowledged. So after a rehearsal, remove acknowledged.json too.
- `s` reads the feed once more before it saves.
- An acknowledgement that can't be saved doesn't count. A damaged acknowledged.json stops the program from starting.
- The answer to a key, such as "Not saved", stays up for ten seconds.
- Only one screen can use a folder at a time.
- A list of parties that doesn't fit its column ends in "…". The district's page names them all. If that page is too narrow, it's the quotients that are cut short.
- Percentages and quotients on the screen are rounded down. If the chart has no room for a mark for each seat, it says "scaled".
