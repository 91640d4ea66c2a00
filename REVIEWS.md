# Reviews

## 2027-01-07, at ff13a4f
I found two small bugs, both about files that change under a running screen. I found no wrong seat, safe seat, tie, gap or bloc figure.

Unless they say otherwise, the cases use D'Hondt with no threshold, the parties ASH, ELM and OAK, Harbour with 5 seats, and the bloc Centre (ELM, OAK). Votes are in that order. "Report 1" is Harbour's, with votes of 44, 29 and 37, and 20 uncounted.

### What I tried
All of it was with the built program, in a terminal.
- 120 random elections, with every method, thresholds, blocs, corrections, repeats, late reports and reports with no figure. The snapshots' 4,533 district results matched a separate model that tries every way that a count could finish, and so did the refused lines.
- Odd lines: a byte-order mark, CR LF, repeated fields, `20.0`, `2e1`, huge numbers, bad UTF-8, control characters, a 30 MB line, two reports on one line, a line cut at each byte, and a snapshot fed back in. Also odd names, acknowledged and read back after a restart.
- The limits: 1,000 seats, a trillion ballots, a 99.99% threshold, 650 districts and 100,000 refused lines. The slowest report took 1.7 s, with 1,000 seats, 60 parties and ten blocs.
- A feed that's cut short, emptied, removed, a link or a pipe. A damaged acknowledged.json, a second screen, and a folder that's replaced or reached through a link.
- A correction during a review, keys typed in a burst, saving three times at once, and resizing the pages from 1 by 1 to 300 by 90.

### Bugs
**1. Once the folder is replaced, two screens can use it, and one erases the other's acknowledgements.**
- Input: Use an election with Harbour and Hill (3 seats), and no blocs. Start screen A. Leave it running, remove the folder and make it again with the same election.json, as one might after a rehearsal. Put report 1 in its feed, and one for Hill with votes of 10, 10 and 5, and 500 uncounted. Start screen B on it. In B press `c` and `a`, to acknowledge Harbour. In A press `c`, Down and `a`, to acknowledge Hill. Quit both, and start again.
- Right answer: B is refused, or A stops using the folder and says so. NOTES.md says "Only one screen can use a folder at a time", and a saved acknowledgement shouldn't be lost.
- What it did: Both screens ran on the new folder, with no warning. A's save took Harbour out of acknowledged.json, and after the restart Harbour was waiting again.

**2. A feed that's emptied and then removed is taken for one that's yet to come.**
- Input: Start with report 1 in the feed, and acknowledge nothing. Empty reports.jsonl, wait a second, remove it and press `s`.
- Right answer: A warning that the feed can't be read, and no snapshot. NOTES.md takes a missing feed for one that's yet to come only "if this run has read nothing from it", and this run showed report 1. That's what happens if the file is removed without being emptied first.
- What it did: It gave no warning, and saved a snapshot with no district reporting. The harm is small, since an empty feed gives the same snapshot.

### For the owner to decide
These follow README.md and NOTES.md as they're written, but could hurt a desk. The worst is first.

1. **Should a misspelled `uncounted` be refused?** After report 1, send report 2 with votes of 48, 32 and 40, and `"Uncounted": 500`. It's accepted with 10 uncounted, and the only change is that Centre has a "safe majority". Nothing on the screen or in the snapshot says that a field was ignored. Spelled rightly, the same line is a correction that withdraws every safe seat. Before reports could leave the figure out, this line was refused.
2. **Should a figure be worked out across a report that's late or refused?** After report 1, report 3 arrives with votes of 52, 35 and 43, and no figure. Then report 2 arrives with votes of 48, 32 and 40, and 500 uncounted. Harbour has no ballot left, all 5 seats are safe and Centre has a "safe majority". In the order of their numbers, the same lines leave 490 uncounted and no seat safe. Report 2 is refused as late, but nothing says that report 3's figure is now in doubt, and once it's all acknowledged a snapshot publishes those seats as safe. The same seats are called safe if report 2 comes first and is refused for a mistyped party, and sending it again is refused as late.
3. **Should seats stay safe once a district reports more votes than it had ballots?** This is open question 1 in NOTES.md. Harbour reports 44, 29 and 37 with 0 uncounted, and then 44, 60 and 37 with no figure. The second line is refused. Once that's acknowledged, a snapshot has all 5 seats safe, though the newer votes would give ELM one of them.
4. **Should a feed that's a pipe give a warning?** README.md rules a pipe out, but the program doesn't refuse one. If reports.jsonl becomes a named pipe with no writer, the screen freezes on its old figures with no warning. It hadn't answered `q` after 70 s, or Ctrl-C after 15 s more. If it's a pipe at the start, nothing is drawn.
5. **Should the screen notice that election.json has changed?** It's only read at the start. Change Harbour from 5 seats to 9 while the screen runs, or replace the whole folder, and snapshots are still saved with 5 seats and no warning.

Open questions 2 and 3 behaved as NOTES.md says, and did no harm. So did these points that the owner has settled: a correction with the same number, a line edited in place, a half-written last line and the gap of 334.
