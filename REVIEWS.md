# Reviews

## 2027-01-07, at ff13a4f
I found two small bugs, both about files that change under a running screen. I found no wrong seat, safe seat, tie, gap or bloc figure.

Unless they say otherwise, the cases use D'Hondt with no threshold, the parties ASH, ELM and OAK, Harbour with 5 seats, and the bloc Centre (ELM, OAK). Votes are in that order. "Report 1" is Harbour's, with votes of 44, 29 and 37, and 20 uncounted.

### What I tried
All of it was with the built program, in a terminal.
- 120 random elections, with every method, thresholds, blocs, corrections, repeats, late reports and reports with no figure. The snapshots' 4,533 district results matched a separate model that tries every way that a count could finish, and so did the refused lines.
- Odd lines: a byte-order mark, CR LF, repeated fields, `20.0`, `2e1`, huge numbers, bad UTF-8, control characters, a 30 MB line, two reports on one line, a line cut at each byte, and a snapshot fed back in. Also odd names, acknowledged and read back after a restart.
- The limits: 1,000 seats, a trillion ballots, a 99.99% threshold, 650 districts and 100,000 refused lines. The slowest report took 1.7 s, with 1,000 seats, 60 parties and ten blocs.
- A feed that's cut short, emptied, removed, a link or a pipe. A damaged acknowledged.json, a second screen, and a folder that's replaced or reached through a link.
- A correction during a review, keys typed in a burst, saving three times at once, and resizing the pages from 1 by 1 to 300 by 90.

### Bugs
**1. Once the folder is replaced, two screens can use it, and one erases the other's acknowledgements.**
- Input: Use an election with Harbour and Hill (3 seats), and no blocs. Start screen A. Leave it running, remove the folder and make it again with the same election.json, as one might after a rehearsal. Put report 1 in its feed, and one for Hill with votes of 10, 10 and 5, and 500 uncounted. Start screen B on it. In B press `c` and `a`, to acknowledge Harbour. In A press `c`, Down and `a`, to acknowledge Hill. Quit both, and start again.
- Right answer: B is refused, or A stops using the folder and says so. NOTES.md says "Only one screen can use a folder at a time", and a saved acknowledgement shouldn't be lost.
- What it did: Both screens ran on the new folder, with no warning. A's save took Harbour out of acknowledged.json, and after the restart Harbour was waiting again.

**2. A feed that's emptied and then removed is taken for one that's yet to come.**
- Input: Start with report 1 in the feed, and acknowledge nothing. Empty reports.jsonl, wait a second, remove it and press `s`.
- Right answer: A warning that the feed can't be read, and no snapshot. NOTES.md takes a missing feed for one that's yet to come only "if this run has read nothing from it", and this run showed report 1. That's what happens if the file is removed without being emptied first.
- What it did: It gave no warning, and saved a snapshot with no district reporting. The harm is small, since an empty feed gives the same snapshot.

### For the owner to decide
These follow README.md and NOTES.md as they're written, but could hurt a desk. The worst is first.

1. **Should a misspelled `uncounted` be refused?** After report 1, send report 2 with votes of 48, 32 and 40, and `"Uncounted": 500`. It's accepted with 10 uncounted, and the only change is that Centre has a "safe majority". Nothing on the screen or in the snapshot says that a field was ignored. Spelled rightly, the same line is a correction that withdraws every safe seat. Before reports could leave the figure out, this line was refused.
2. **Should a figure be worked out across a report that's late or refused?** After report 1, report 3 arrives with votes of 52, 35 and 43, and no figure. Then report 2 arrives with votes of 48, 32 and 40, and 500 uncounted. Harbour has no ballot left, all 5 seats are safe and Centre has a "safe majority". In the order of their numbers, the same lines leave 490 uncounted and no seat safe. Report 2 is refused as late, but nothing says that report 3's figure is now in doubt, and once it's all acknowledged a snapshot publishes those seats as safe. The same seats are called safe if report 2 comes first and is refused for a mistyped party, and sending it again is refused as late.
3. **Should seats stay safe once a district reports more votes than it had ballots?** This is open question 1 in NOTES.md. Harbour reports 44, 29 and 37 with 0 uncounted, and then 44, 60 and 37 with no figure. The second line is refused. Once that's acknowledged, a snapshot has all 5 seats safe, though the newer votes would give ELM one of them.
4. **Should a feed that's a pipe give a warning?** README.md rules a pipe out, but the program doesn't refuse one. If reports.jsonl becomes a named pipe with no writer, the screen freezes on its old figures with no warning. It hadn't answered `q` after 70 s, or Ctrl-C after 15 s more. If it's a pipe at the start, nothing is drawn.
5. **Should the screen notice that election.json has changed?** It's only read at the start. Change Harbour from 5 seats to 9 while the screen runs, or replace the whole folder, and snapshots are still saved with 5 seats and no warning.

Open questions 2 and 3 behaved as NOTES.md says, and did no harm. So did these points that the owner has settled: a correction with the same number, a line edited in place, a half-written last line and the gap of 334.

## 2027-01-07, second review, at 3e34c2e
I found one small bug, in which a correction isn't put before an editor. I found no wrong figure on the screen or in a snapshot. The code hasn't changed since the review above, so its two bugs and five questions still stand.

The cases use that review's election and report 1, with no bloc.

### What I tried
All of it was with the built program, in a terminal, and in places that the first review didn't look.
- The rules that are only tested, on districts too large to try every finish: 40 random elections, counted in six stages, with up to 150 seats, 14 parties and a 51% threshold. In 6,000 district results, no safe figure fell, no at most rose, and each bloc kept within the limits that NOTES.md gives.
- What's drawn. At each of those 240 stages, the districts' rows, the chart's marks (unless scaled) and each bloc's bar at the majority line agreed with the snapshot. I also read the pages with long, accented and Japanese names, a 37-way tie and 1,200 seats.
- An upgrade from the build before reports could leave out `uncounted`, with 24 good and bad lines. Nothing was waiting afterwards, and the two builds' snapshots were the same but for their times.
- A long night, with ten blocs, 20 parties and 52 districts, in the release build. A report showed within 0.7 s with 104,000 lines in the feed, and within 1.1 s with 312,000. Keys still answered while reports kept coming.
- Signals, a closed terminal, no terminal, Ctrl-Z, Ctrl-S, Alt and function keys, a pasted report, `NO_COLOR` and another time zone.
- Odd thresholds and misspelled fields in election.json, odd paths to the folder, and something else in the place of snapshots/ or acknowledged.json. Report numbers of 19 digits, and a last line that's cut inside a `\u` escape or an exponent.
- Removing, replacing and editing lines that had been acknowledged.

### Bugs
**1. A new correction isn't put before an editor if it has the number of one that was taken out of the feed.**
- Input: After report 1, add report 2 with votes of 44, 28 and 37, and 20 uncounted. Press `c` and `A` to acknowledge that correction. Remove its line, and see that one change is waiting, "a correction has left the feed". Leave that unacknowledged. Add a different report 2, with votes of 44, 29 and 35, and 20 uncounted. Press `s`.
- Right answer: Harbour is waiting, and nothing is saved. NOTES.md says "every correction that's added to the feed is put before an editor". This line was added, not edited in place, and it takes two votes from OAK, which no editor has been told of.
- What it did: The waiting change went away, and the screen said "No changes waiting". The snapshot has the new votes, with report 2 marked as a correction. The harm is small, since a correction that moves a seat or a safe seat does still wait.

### For the owner to decide
These follow README.md and NOTES.md as they're written, but could hurt a desk. The worst is first.

1. **Should a district that goes back to an earlier report be a change?** After report 1, add report 2 with votes of 46, 31 and 38, and 15 uncounted. Acknowledge it and save. Then replace the feed with an older copy that has only report 1, as a restore or a half-finished download would. Nothing is waiting and there's no warning, so the next snapshot publishes 110 votes counted after one that had 115. The same fall in votes would be a correction if it came as a new report.
2. **Should removing acknowledged.json take effect while the screen runs?** NOTES.md says to remove it after a rehearsal, but not to quit first. Rehearse with report 1 and a report for Hill, and acknowledge both. Remove that file and the feed, leave the screen running, and add report 1 as the real night's first line. Harbour isn't waiting, since the rehearsal's acknowledgement still counts. Hill is, for losing its rehearsal seats. The next acknowledgement writes Harbour's old one back to the file.
3. **Should a district's page scroll when it's too tall?** Use 40 parties with codes like "Independent candidate 01", of which only one has votes so far. At 80 by 24 the list of challengers fills the page, and no party's row is drawn. It takes unusually long codes: a tie of 37 three-letter codes left room for 12 rows.
