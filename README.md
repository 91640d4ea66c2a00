# Election Night Seat Watch

A newsroom screen that turns partial vote counts into proportional seats, and sets safe seats apart from those that could still move. It follows a feed of district reports, shows each district's last seat, its nearest challenger and the votes between them, follows coalitions to a majority, and saves snapshots for publication once editors have acknowledged the changes.

## Try it
This builds the program and plays an invented night, a report a second. Watch for the correction in Dunmere and the tie in Outer Skerries, and press `b` to follow Left and Right. The terminal should be at least 80 by 24.

    stet release
    mkdir -p tmp/night && cp demo/election.json tmp/night/
    while read -r report; do echo "$report"; sleep 1; done < demo/night.jsonl > tmp/night/reports.jsonl &
    out/main tmp/night

| Key | What it does |
|-|-|
| Up, Down, Page Up, Page Down, Home, End | Move through a list |
| Enter | Show the district's votes and quotients |
| b | List the blocs. There Enter lists the districts that are still open for one |
| c | Review the changes. There `a` acknowledges one, and `A` all of them |
| s | Save a snapshot, if no change is waiting |
| Esc | Go back |
| q | Quit |

## The folder
**election.json** takes effect at the start. While its text differs from what was read then, or can't be read, the screen warns that it needs restarting and saves no snapshot.

    {
      "name": "Town Council",
      "method": "dhondt",
      "threshold_percent": 5,
      "parties": [
        {"code": "ASH", "name": "Ash Party", "color": "red"},
        {"code": "ELM", "name": "Elm Party", "color": "green"},
        {"code": "OAK", "name": "Oak Party", "color": "blue"}
      ],
      "districts": [
        {"name": "Harbour", "seats": 5},
        {"name": "Hill", "seats": 3, "parties": ["ASH", "OAK"]}
      ],
      "blocs": [
        {"name": "Left", "parties": ["ASH", "ELM"]}
      ]
    }

- `method` is `dhondt` (1, 2, 3, …), `sainte_lague` (1, 3, 5, …) or `modified_sainte_lague` (1.4, 3, 5, …).
- `threshold_percent` is optional, has up to two decimals and applies within each district.
- The chart seats the parties from left to right in this order. The colors are red, orange, yellow, green, teal, blue, purple, pink, brown and gray.
- Every party stands in a district, unless the district lists its own. A district can have up to 1,000 seats and a trillion ballots.
- `blocs` is optional. Each has its own name, and one or more of the parties. Blocs may overlap.

**reports.jsonl** is read twice a second, so it has to be a plain file in the folder, and not a pipe or a link that leads out of it. Add a line for each report:

    {"district": "Hill", "number": 1, "votes": {"ASH": 4100, "OAK": 1800}, "uncounted": 900}

`votes` is the whole count so far, for every party on the ballot. `uncounted` is an upper limit on the ballots still to come. A report replaces the district's earlier one, so give an update or a correction a higher `number`.

Once a district has reported, the report with the very next number can leave out `uncounted`:

    {"district": "Hill", "number": 2, "votes": {"ASH": 4500, "OAK": 2000}}

The district then has as many ballots in all as in its accepted report before this one, here 6,800, so 300 are uncounted. That figure is shown and saved like any other. A line with no figure is refused, and has to be sent again with `uncounted`, if:
- It has any field but `district`, `number` and `votes`, since that may be `uncounted` misspelled. So a line with a field of your own, such as `time`, always has to give the figure.
- Its number isn't exactly one more than that of the district's accepted report before it, since a missing or refused report may have changed the ballots. So a district that numbers its reports 10, 20, 30 always has to give the figure. If the missing report comes, the line can be sent again as it was.
- It has more votes than the district had ballots.

A line with an accepted report's number and votes, and no other field, is a repeat and is ignored.

Those rules have limits, and in each of these cases seats can be called safe too soon:
- A line that should have raised the ballots, and simply leaves `uncounted` out, looks like any other.
- A line that gives `uncounted` is taken at its word, whatever number it skips to. Its unknown fields are ignored, even `"uncouted": 500` beside `"uncounted": 0`.
- Only a gap in the numbers shows that a report was missed. If a lost or refused report shares its number with one that's accepted, such as a correction that wasn't given a higher number, figures are worked out without it.

Only one screen can use a folder. If the folder is removed or replaced under a running screen, that screen says that it needs restarting, and saves nothing more.

The program writes **acknowledged.json**, and a JSON file in **snapshots/** for each snapshot, named by its time in UTC. A snapshot has the totals, each district's result and report number, and the lines that were refused. Its `blocs` has each bloc's `name`, `parties`, `seats`, `safe`, `at_most` and `verdict`, and under `districts` the `name`, `seats`, `safe` and `at_most` of every district.

## Blocs
A seat that can only pass between allies is safe for neither, but safe for the pair. So a bloc has three figures of its own in each district, and its totals are their sums.

| Figure | What it is | In the bar |
|-|-|-|
| Seats | What its parties hold now, plus tied seats that they'd get between them however lots were drawn | ● and ○ |
| Safe | What it's sure of, however the uncounted ballots and any lots fall | ● |
| At most | What it can't exceed, however they fall | ●, ○ and · |

The verdict is "safe majority" if safe reaches the majority, "majority for now" if seats does, "within reach" if at most does, and otherwise "out of reach". With a threshold, safe and at most may be cautious while ballots are left. A bloc whose totals or verdict have moved is a change, and has to be acknowledged before a snapshot.

## What's proved
These hold for every input, in any call that returns. They're about the results and totals that the screen is drawn from, and that a snapshot holds, for the feed as it was last read. src/law.stet and src/specs/ have the terms that the claims use.

- **The election.** No two parties share a code, and no two districts a name. A ballot lists known parties, each once, and each district has the election's method and threshold. No two blocs share a name, and each lists one or more known parties, each once.
- **Reports.** A valid report that gives `uncounted` is accepted exactly when its number is higher than any accepted for that district before. A district's figures are those of its last accepted report alone. A copy of an earlier line changes no district, except that a line whose `uncounted` couldn't be worked out is judged again. Every line that isn't blank, accepted or a repeat of an accepted one is listed as refused, and no other is. Only a last line that isn't JSON yet may be waited for instead.
- **Reports with no figure for `uncounted`.** One that has an unknown field is refused. One that's otherwise valid is accepted exactly when its number is one more than that of the district's accepted report before it, and it has no more votes than that report had ballots. The district then has just as many ballots as before. Whatever lines follow, the district's count is the same as if the line had given that figure. A line with an accepted report's number and votes, and no other field, changes nothing and isn't refused.
- **Corrections.** A report is marked as one exactly when a party's votes fall, or the counted and uncounted ballots add up to more than in the district's accepted report before it in the feed. However many whole lines are added, a district either shows a new correction, or has a count that its uncounted ballots could have led to.
- **Seats.** Each party's votes and seats stand under its own code. In a district, each quotient that wins is strictly higher than each that doesn't, among the parties that meet the threshold. Won, tied and undecided seats add up to the district's. Seats are undecided only if no party qualifies. A party never has fewer seats than one with no more votes.
- **Ties.** Seats are tied only if more parties are exactly level than there are seats for, and the tie names just those parties. Parties with equal votes have equal seats, and a tie names both or neither.
- **Safe seats.** However the uncounted ballots fall, a party wins its safe seats outright. That takes the last accepted report as true, with its `uncounted`, whether given or worked out. So a correction can still withdraw a safe seat, and a refused line doesn't, whatever it says. Once no ballot is left, every seat that's won is safe.
- **The last seat.** Its holders are just the parties with the lowest winning quotient. The gap is the fewest new votes with which another party would meet the threshold and pass a holder's quotient, and is at least 1. The challengers are just the parties that the gap is enough for.
- **Totals.** Each party's votes, seats, safe seats and ties are the sums over the districts, every seat is counted once, and a majority is the fewest seats that are more than half.
- **Blocs' limits.** Unless a report is corrected, a bloc never ends with fewer seats than were called safe, or more than its at most, however ballots and lots fall. That holds in each district and in total.
- **Blocs' figures.** In a district, a bloc's seats are its parties' seats, and the tied seats that are left if every other tied party gets one. Once no ballot is left, safe equals seats, and at most is its parties' seats and as many tied seats as they could take. Before a district reports, the figures are 0, 0 and all its seats, and where none of the parties stands they're always 0. The totals are the sums over the districts, and the verdict is the first that applies to them. Its open districts are just those where safe is below at most.
- **Changes.** A district is waiting exactly when its seats, safe seats, tie or latest correction differ from what was acknowledged. A correction is only the same if its number, votes and uncounted ballots all are. A bloc is waiting exactly when its totals or verdict differ from what was last acknowledged under its name and parties, or if nothing was, from those before any report. A review opens with each such district and bloc as it stands, each refused line that isn't acknowledged, and nothing else.
- **Acknowledgements.** One records the chosen changes as the review listed them, and no others. A district or bloc that the review didn't list as it now stands stays waiting. A refused line is acknowledged by its text and its place, so another bad line in that place waits too. An acknowledgement only counts once it's saved, and nothing in the feed acknowledges anything.
- **Snapshots.** None is saved while a change is waiting. `s` reads the feed first, and saves nothing if it can't. The exception is a missing feed when nothing has been acknowledged, which can give a snapshot with no reports. It then reads election.json, and saves nothing unless that has the very text that the screen's election came from. A snapshot's districts, blocs, totals and refused lines are all for what was read, each bloc's totals are the sums of its figures there, and the file's JSON says the same. `s` only reports success once the file is saved.
- **Files.** The program saves only acknowledgements and snapshots, and saving a snapshot never replaces a file.

The proofs take Stet's libraries on trust, including how JSON is read and how files are saved. They stop before the screen, and can't tell whether an editor read what a review listed.

## What's only tested
- That the safe bound isn't too cautious while ballots are left. On small districts it's compared with every way that the count could finish, and matches exactly when there's no threshold. Another test checks that counting more ballots never lowers it.
- The same for a bloc's safe and at most, over every finish and every draw of lots. On larger districts, tests check that they're no more cautious than the parties' own safe seats, and that counting more ballots never lowers safe or raises at most.
- That blocs change no party's figures, and that each waiting bloc is listed only once.
- Which lines are well-formed reports. For example, unknown fields are ignored beside `uncounted`, and an `uncounted` that's null, negative or not a whole number is refused.
- That a report which stands has the ballots that its district meant, when figures are misspelled and reports are lost, delayed or repeated.
- That leaving figures out gives the same changes and snapshot as working them out by hand, apart from the reasons for refused lines.
- That a last line which isn't JSON is waited for if it stops too soon, and refused if it has a mistake in it.
- All that's drawn: the tables, the chart, the blocs' bars, the overview's majority, a change's wording, and the order of the changes and of a bloc's open districts. Generated nights compare the votes, seats, safe seats, ties, last seats, blocs' figures and wording with the proved results.
- What each key does, such as that `a` acknowledges the highlighted change, and that `s` does save when nothing is waiting. Generated nights of reports, reviews, snapshots and crashes run through the whole program and are compared with a model, and another test writes the feed while snapshots are saved.
- That the election has election.json's values, that a valid one is accepted, and the reasons that are given for refusing a file or a line.
- That a changed election.json gives a warning, which goes when its text is put back, and that the feed is still followed.
- That a feed which goes missing gives a warning, if reports are showing but nothing has been acknowledged.
- The files' names, reading the acknowledgements back, including an older build's, and keeping a second screen out.
- That a screen whose folder has been replaced says so and saves nothing, and erases no other screen's acknowledgements, even if that happens in the middle of a save.
- That acknowledgements and snapshots are whole and outlast a crash, a failing disk or a power cut, on a simulated machine.
- That a report shows within a second with ten blocs, 20 parties and 52 seven-seat districts, in the built program.

## What's checked at run time
Ranges, indexes and `require` lines that aren't proved, such as that a count has a figure for each party on the ballot. Nothing proves that the program never panics.
