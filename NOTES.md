# Notes

## Rules that must always hold
1. Seats go to the highest quotients, compared exactly, and every seat is accounted for once.
2. A tie is shown as a tie. No party gets a seat by its place in a list.
3. Unless a report is corrected, a seat that's called safe can't be lost, or even tied, however the uncounted ballots fall. Nor can a bloc end with fewer seats than were called safe, or more than its at most, however ballots and lots fall.
4. A corrected report replaces the earlier one. Votes are never added twice, and a late copy of an old report never undoes a correction.
5. A figure for `uncounted` is never worked out for a line with an unknown field, or across a gap in a district's report numbers.
6. An acknowledgement covers only what was in the review that the editor opened.
7. One screen never erases another's saved acknowledgements.
8. No snapshot has a change that an editor hasn't acknowledged, whether that's in a district, its latest correction or a bloc.
9. A snapshot shows one moment, which is the feed as it was read for that `s`, and the totals of its parties and blocs are the sums of its districts.
10. No snapshot is saved while election.json differs from what the screen started with.
11. A saved snapshot is whole, and is never overwritten.

## Other rules
These are the ones that neither SPEC.md nor README.md gives. "(Owner)" marks one that the owner has settled.

### Seats
- There are no national thresholds or levelling seats. (Owner)
- Exactly the threshold is enough. A party with no votes never gets a seat.
- The program doesn't settle a tie. A tied seat stays tied until a report changes the votes. (Owner)
- The nearest challenger for the last seat may not be the party with the next highest quotient. Parties that are level are all named.
- The gap is in new votes, and not votes that switch sides. It's shown even if fewer ballots than that are left.
- The gap doesn't allow for a third party falling below the threshold. With 20 seats, D'Hondt, a 5% threshold and votes of 5,900, 3,600 and 500, it's 334, though one more vote for either large party would cost the third its seat. That seat isn't called safe. (Owner)

### The feed
- Reports arrive as lines that something else adds to the file. Nobody types counts into the screen. (Owner)
- Blank lines are ignored. A report that first arrives after one with a higher number is refused.
- A line with an accepted report's number is a repeat, wherever it comes, if it has the same votes and either no figure or the same one, whether that was given or worked out. With no figure and an unknown field, it's refused all the same.
- With other votes or another figure it's refused, and the reason says that a correction needs a higher number. The earlier figures and their safe seats stay up until one comes or the line is mended, and once the refusal is acknowledged a snapshot publishes them. (Owner)
- A refused line stays refused when the report that it needed comes later in the feed. If it's sent again, it's judged where it then stands. If it's refused for unknown fields, the reason names each of them.
- A line with no figure and too many votes leaves the earlier report up. Nothing then says how many ballots are left, and taking it as 0 would call every won seat safe, against rule 3.
- A last line with no newline that's waited for doesn't hold up a snapshot. If it's never finished, it's only a warning on the screen, and snapshots don't mention it. (Owner)
- The screen shows what the feed holds now, so editing or removing a line takes effect. That can change or refuse later reports whose figures were worked out from it.
- Editing a line doesn't itself make a correction, since a report is only compared with the one before it in the feed. So lowering a party's votes that way needs no acknowledgement unless it makes a change. (Owner)
- The same goes for a feed that's replaced by an older copy. If that makes no change, a snapshot has the earlier votes with no warning.
- If the feed can't be read, or vanishes, the last figures stay up with a warning.
- A missing feed is only taken for one that's yet to come if nothing has ever been acknowledged, and this run hasn't read it or last found it empty. So one that's emptied and then removed, with nothing acknowledged, gives no warning, and a snapshot with no reports can be saved.
- A pipe in the feed's place isn't refused, and can freeze the screen.

### Changes and reviews
- Every correction that's added to the feed is put before an editor. (Owner)
- A district's latest correction waits again if its number, votes or uncounted ballots differ from those that were acknowledged, even if its line was edited in place or later reports have followed it. So does one that an older build acknowledged by its number alone.
- A refused line has to be acknowledged again if its text, place or reason changes.
- "SAFE SEAT WITHDRAWN" means that a party has fewer safe seats in a district than were acknowledged, or that a bloc has a lower safe total. Such changes are listed first. Otherwise districts come first, then blocs, then refused lines.
- An editor has been shown a change when it's in the review that they opened, which lists the changes as they were then. `A` covers rows that they haven't scrolled to, and keys can be typed before the list is drawn. No key scrolls within a change that's taller than the list. (Owner)

### Blocs
- A bloc's safe is never below the sum of its parties' safe seats, and its at most is never above the district's seats less the other parties' safe seats. All three of its figures are 0 where none of its parties can still qualify.
- A bloc is one change, and can be waiting when no district is. The review gives all its totals and its verdict, with the old value of each that moved.
- A bloc is acknowledged under its name and parties, in whatever order they're listed. One that never has been is compared with its figures before any report, which need no acknowledgement. A removed bloc isn't waiting, and if it's put back, its last acknowledgement counts again.
- A bloc's open districts are listed with the widest difference between safe and at most first, and then in the election's order.
- If no party has a safe majority but blocs do, the overview names the first of them, and counts the others.
- A bloc's bar is scaled to the screen, but passes the majority line only with a figure that reaches the majority.

### The folder
- An election.json that breaks README.md's rules stops the program from starting, as with a bloc that has a blank or repeated name, no parties, or an unknown or repeated party.
- So does an acknowledged.json that's damaged, or is a link. It has to be the file in the folder that the screen has locked.
- While election.json differs, the screen follows the feed by the election that it started with, and changes can still be acknowledged. If the old text is put back, the warning goes.
- While its folder is removed or replaced, the screen follows the feed that has that name, and a new screen can use the new folder. If its own folder is moved back, the warning goes.
- After a rehearsal, quit the screen and then remove acknowledged.json too. A screen that's still running keeps its acknowledgements, and writes them back with the next one.

### The screen
- The answer to a key, such as "Not saved", stays up for ten seconds.
- `b` works on every page. It isn't listed among the keys in a review, or when there are no blocs.
- A list of parties that doesn't fit its column ends in "…". The district's page names them all. If that page is too narrow, it's the quotients that are cut short.
- A district's page doesn't scroll above its table. So a very long list of level parties can leave no room for the table.
- Percentages and quotients are rounded down. If the chart has no room for a mark for each seat, it says "scaled".
