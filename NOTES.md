# Notes

## Open questions
There are none.

## Rules that must always hold
1. Seats go to the highest quotients, compared exactly, and every seat is accounted for once.
2. A tie is shown as a tie. No party gets a seat by its place in a list.
3. A seat that's called safe can't be lost, or even tied, however the uncounted ballots fall.
4. A corrected report replaces the earlier one. Votes are never added twice, and a late copy of an old report never undoes a correction.
5. An acknowledgement covers only what was in the review that the editor opened.
6. A snapshot shows one moment, its totals are the sums of its districts, and it has no change that an editor hasn't acknowledged.
7. A saved snapshot is whole, and is never overwritten.
8. Unless a report is corrected, a bloc never ends with fewer seats than were called safe, or more than its at most, however ballots and lots fall.
9. No snapshot has a bloc's totals or verdict that an editor hasn't acknowledged, and those totals are the sums of its district figures in that snapshot. Its figures before any report need no acknowledgement.
10. A figure is never worked out for a line with an unknown field, or across a gap in a district's report numbers.
11. No snapshot is saved while election.json differs from what the screen started with, or while a district's latest correction is unacknowledged.
12. One screen never erases another's saved acknowledgements.

## Other rules
- Exactly the threshold is enough. A party with no votes never gets a seat, and seats are "undecided" until some party qualifies.
- The last seat is the one with the lowest winning quotient. The nearest challenger is the other party that needs the fewest new votes to pass it, which may not be the one with the next highest quotient. Parties that are level are all named.
- The gap is in new votes, and not votes that switch sides. It's enough to win and not just to tie, and includes reaching the threshold.
- The gap is shown even if fewer ballots than that are left.
- A report is a correction if any party's votes fall, or if its counted and uncounted ballots add up to more than the earlier report's did.
- A change is a difference from what was last acknowledged in a district's seats, safe seats, tie or latest correction, or in a bloc's totals or verdict. Votes that move none of those need no acknowledgement.
- An acknowledged correction covers only its own number, votes and uncounted ballots, whether that figure was given or worked out. If the district's latest correction differs in any of them it waits, even if its line was edited in place or later reports have followed it. So does one that an older build acknowledged by its number alone.
- "SAFE SEAT WITHDRAWN" means that a party has fewer safe seats in a district than were acknowledged, or that a bloc has a lower safe total. Such changes are listed first. Otherwise districts come first, then blocs, then refused lines.
- A review lists the changes as they were when it was opened. `A` acknowledges that whole list, including any part that's scrolled out of sight.
- A line that can't be used is refused, and has to be acknowledged like a change. That includes a report that first arrives after a higher number. If the line's text, place or reason changes, it has to be acknowledged again. A repeat of an accepted report is ignored, and so are blank lines, and the unknown fields of a line that gives `uncounted`.
- A last line with no newline is waited for if it's JSON that stops too soon. One that has a mistake in it is refused at once.
- The screen shows what the feed holds now, so editing or removing a line takes effect. If the feed can't be read, or vanishes, the last figures stay up with a warning, and no snapshot can be saved.
- A feed that goes back to an earlier report, as when it's replaced by an older copy, is a change only by the usual rule. If no seat, safe seat, tie, correction or bloc moves, a snapshot has the earlier votes with no warning.
- A missing feed is only taken for one that's yet to come if nothing has ever been acknowledged, and this run hasn't read it or last found it empty. So one that's emptied and then removed, with nothing acknowledged, gives no warning, and a snapshot with no reports can be saved.
- After a rehearsal, quit the screen and then remove acknowledged.json too. A screen that's still running keeps its acknowledgements, and writes them back with the next one.
- A pipe isn't supported as a feed. It isn't refused either, and can freeze the screen.
- While election.json can't be read, or its text differs in any way from what was read at the start, the screen warns that it needs restarting and saves no snapshot. It goes on following the feed by the election that it started with, and changes can still be acknowledged. If the old text is put back, the warning goes.
- `s` reads the feed and election.json once more before it saves.
- An acknowledgement that can't be saved doesn't count. A damaged acknowledged.json stops the program from starting.
- The answer to a key, such as "Not saved", stays up for ten seconds.
- Only one screen can use a folder at a time, and a second is refused. If a screen's folder is removed, or another takes its name, the screen warns that it needs restarting, and saves no acknowledgement or snapshot. It goes on following the feed that has that name, and a new screen can use the new folder. If its own folder is moved back, the warning goes.
- acknowledged.json has to be a plain file, and not a link, so that it's always the one in the folder that the screen has locked.
- A list of parties that doesn't fit its column ends in "…". The district's page names them all. If that page is too narrow, it's the quotients that are cut short.
- A district's page doesn't scroll above its table. So a very long list of level parties can leave no room for the table.
- Percentages and quotients on the screen are rounded down. If the chart has no room for a mark for each seat, it says "scaled".

### Reports with no figure
- A report may leave out `uncounted` if its number is exactly one more than that of the district's accepted report before it in the feed. The district then has as many ballots in all as in that one, and the uncounted ones are those that this report hasn't counted. From there on it's treated as if it had given that figure.
- If it skips a number, comes late or has no accepted report before it, it's refused for want of `uncounted`. It stays refused when the missing report comes later in the feed.
- If it has more votes than the district had ballots, it's refused, and the earlier report stays up. Nothing then says how many ballots are left, and taking it as 0 would call every won seat safe, against rule 3.
- A refused line that's sent again is judged where it now stands, since refused lines play no part. So it's accepted if it now has the next number and its votes fit.
- An `uncounted` that's null, negative or not a whole number is refused.
- A line with no `uncounted` and any unknown field is refused, since that field may be a misspelling of it. The reason names each such field. That goes even for a line that would otherwise be a repeat.
- Any other line with an accepted report's number and votes, and no figure, is a repeat wherever it comes later. So is one that gives the figure that was worked out. One that gives other votes or another figure needs a higher number, and its reason says that.
- Figures are worked out afresh from what the feed holds now, so editing or removing a line can change or refuse the later reports that rest on it.

### Blocs
- Blocs pool no votes, and change no party's figures. A blank or repeated name, no parties, or an unknown or repeated party stops the program from starting.
- Safe and at most are exact with no threshold, and once no ballot is left. Otherwise they may be cautious, but safe is never below the sum of the bloc's parties' safe seats, and at most never above the district's seats less the other parties' safe seats.
- Counting more ballots never lowers a bloc's safe or raises its at most.
- Before a district reports, a bloc has 0 seats there, 0 safe and at most all of them. All three are 0 where none of its parties stands, or none can still qualify.
- A bloc is one change, and can be waiting when no district is. The review gives all its totals and its verdict, with the old value of each that moved.
- A bloc is acknowledged under its name and parties, in whatever order they're listed. One that never has been is compared with its figures before any report. A removed bloc isn't waiting, and if it's put back, its last acknowledgement counts again.
- A bloc's open districts are those where its safe is below its at most. They're listed with the widest difference first, and then in the election's order.
- If no party has a safe majority but blocs do, the overview names the first of them, and counts the others.
- A bloc's bar is scaled to the screen, but passes the majority line only with a figure that reaches the majority.
- `b` works on every page. It isn't listed among the keys in a review, or when there are no blocs.
- With ten blocs, 20 parties and 52 seven-seat districts, a report shows within a second.

### Settled by the owner
- Reports arrive as lines that something else adds to a file. Nobody types counts into the screen.
- An election's seat rules are a series of divisors, an optional threshold within each district, and each district's number of seats. There are no national thresholds or levelling seats.
- A correction can take a safe seat. "Safe" is about the uncounted ballots, and takes the latest report as true, so every correction that's added to the feed is put before an editor.
- A correction with the same number as the report that it corrects is refused and put before an editor. The earlier figures and their safe seats stay up until a higher number comes, or the line is mended, and once the refusal is acknowledged a snapshot publishes them.
- Editing a line in place doesn't itself make a correction. Its new figures are used, but a report is only compared with the one before it in the feed. So lowering a party's votes that way needs no acknowledgement unless it makes a change as defined above, as any edit to the figures of the district's latest correction does.
- A half-written last line doesn't hold up a snapshot. One that's never finished is only a warning on the screen, and snapshots don't mention it.
- An editor has been shown a change when it's in the review that they opened. `A` covers rows that they haven't scrolled to, and keys can be typed before the list is drawn. No key scrolls within a change that's taller than the list.
- The gap is the votes that pass the last seat's quotient, and doesn't allow for a third party falling below the threshold. With 20 seats, D'Hondt, a 5% threshold and votes of 5,900, 3,600 and 500, the gap is 334, though one more vote for either large party would cost the third its seat. That seat isn't called safe.
- This program doesn't settle a tie. A tied seat stays tied until a report changes the votes.
