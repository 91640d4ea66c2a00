# Election Night Seat Watch

Seat Watch is a terminal screen for a newsroom's graphics desk. While districts report their counts, it turns the votes so far into proportional seats, and shows which of those could still move. When editors have seen what has changed, it saves a *snapshot*, which is a JSON file of the results at that moment, for publication.

- A **report** gives a district's whole count so far, and an upper limit on the ballots that are still uncounted. Reports arrive as lines in a file, which is called the *feed*.
- A **safe seat** is one that a party will win outright however those ballots fall, provided that the latest report is true.
- A **correction** is a report in which a party's votes fall, or the counted and uncounted ballots add up to more than in the district's report before it. It can withdraw a safe seat.
- A **bloc** is a group of parties that the desk follows together, such as a likely coalition.
- A **change** is a difference from what an editor last acknowledged in a district's seats, safe seats, tie or latest correction, or in a bloc's totals or verdict. A line of the feed that was refused is a change too. Votes that move none of those aren't. No snapshot is saved while a change is waiting.

## From a folder to a snapshot
Build the program, and make a folder that has your election and a first report.

```sh
stet release
mkdir -p tmp/town
cat > tmp/town/election.json <<'END'
{
  "name": "Town Council",
  "method": "dhondt",
  "threshold_percent": 5,
  "parties": [
    {"code": "ASH", "name": "Ash Party", "color": "red"},
    {"code": "ELM", "name": "Elm Party", "color": "green"},
    {"code": "OAK", "name": "Oak Party", "color": "blue"}
  ],
  "districts": [
    {"name": "Harbour", "seats": 5},
    {"name": "Hill", "seats": 3, "parties": ["ASH", "OAK"]}
  ],
  "blocs": [
    {"name": "Left", "parties": ["ASH", "ELM"]}
  ]
}
END
echo '{"district": "Hill", "number": 1, "votes": {"ASH": 4100, "OAK": 1800}, "uncounted": 900}' > tmp/town/reports.jsonl
out/main tmp/town
```

The terminal should be at least 80 by 24. The screen gives two of Hill's seats to ASH and one to OAK, and calls all three safe. Two changes are waiting, one for Hill and one for the bloc Left.

1. Press `c` to review the changes.
2. Press `A` to acknowledge them all.
3. Press `s` to save a snapshot, and then `q` to quit.

```sh
cat tmp/town/snapshots/*.json
```

On the night, leave the screen running. It shows each line that's added to reports.jsonl, and you repeat those keys whenever you want to publish.

| Key | What it does |
|-|-|
| Up, Down, Page Up, Page Down, Home, End | Move through a list |
| Enter | Show the district's votes and quotients |
| b | List the blocs. There Enter lists the districts that are still open for one |
| c | Review the changes. There `a` acknowledges one, and `A` all of them |
| s | Save a snapshot, if no change is waiting |
| Esc | Go back |
| q | Quit |

To see a larger, invented night at a report a second, run this. Watch for the correction in Dunmere and the tie in Outer Skerries, and press `b` to follow Left and Right.

```sh
mkdir -p tmp/night && cp demo/election.json tmp/night/
while read -r report; do echo "$report"; sleep 1; done < demo/night.jsonl > tmp/night/reports.jsonl &
out/main tmp/night
```

## Seats and blocs
Each party's votes are divided by a series of numbers, and a district's seats go to the highest of those *quotients*. Seats are *tied* if more parties are exactly level than there are seats for, and *undecided* until some party qualifies. The *last seat* is the one with the lowest winning quotient. Its *challenger* is the other party that needs the fewest new votes to meet the threshold and pass that quotient, and those votes are the *gap*, which the screen calls "Votes apart".

A seat that can only pass between allies is safe for neither, but safe for the pair. So a bloc has three figures of its own in each district, and its totals are their sums. It pools no votes.

| Figure | What it is | In the bar |
|-|-|-|
| Seats | What its parties hold now, plus tied seats that they'd get between them however lots were drawn | ● and ○ |
| Safe | What it's sure of, however the uncounted ballots and any lots fall | ● |
| At most | What it can't exceed, however they fall | ●, ○ and · |

Before a district reports, those are 0, 0 and all its seats, and where none of the bloc's parties stands they're always 0. A district is *open* while safe is below at most. With a threshold, both may be cautious while ballots are left, and otherwise they're exact.

A bloc's *verdict* is "safe majority" if safe reaches the majority, "majority for now" if seats does, "within reach" if at most does, and otherwise "out of reach".

## The folder
Only one screen can use a folder. If the folder is removed or replaced under a running screen, that screen says that it needs restarting, and saves nothing more.

### Snapshots and acknowledgements
The program writes each snapshot in **snapshots/**, named by its time in UTC. A snapshot has the totals, each district's result and report number, and the lines that were refused. Its `blocs` has each bloc's `name`, `parties`, `seats`, `safe`, `at_most` and `verdict`, and under `districts` the `name`, `seats`, `safe` and `at_most` of every district.

It keeps what editors have acknowledged in **acknowledged.json**, so that this outlasts a restart.

### election.json
This takes effect at the start. While its text differs from what was read then, or can't be read, the screen warns that it needs restarting and saves no snapshot.

- `method` is `dhondt` (1, 2, 3, …), `sainte_lague` (1, 3, 5, …) or `modified_sainte_lague` (1.4, 3, 5, …).
- `threshold_percent` is optional, has up to two decimals and applies within each district.
- Each party has its own code, and the chart seats them from left to right in this order. The colors are red, orange, yellow, green, teal, blue, purple, pink, brown and gray.
- Each district has its own name. Every party stands there, unless it lists its own. It can have up to 1,000 seats and a trillion ballots.
- `blocs` is optional. Each has its own name, and one or more of the parties. Blocs may overlap.

### reports.jsonl
This is read twice a second, so it has to be a plain file in the folder, and not a pipe or a link that leads out of it. In each line, `votes` has every party on the district's ballot, and `uncounted` is a whole number that isn't negative. A report replaces the district's earlier one, so give an update or a correction a higher `number`. A repeat is ignored, and any other line that can't be used is refused.

### Leaving out `uncounted`
Once a district has reported, the report with the very next number can leave out `uncounted`. This one could follow Hill's report above:

    {"district": "Hill", "number": 2, "votes": {"ASH": 4500, "OAK": 2000}}

The district then has as many ballots in all as in its accepted report before this one, here 6,800, so 300 are uncounted. That figure is shown and saved like any other. A line with no figure is refused, and has to be sent again with `uncounted`, if:
- It has any field but `district`, `number` and `votes`, since that may be `uncounted` misspelled. So a line with a field of your own, such as `time`, always has to give the figure.
- Its number isn't exactly one more than that of the district's accepted report before it, since a missing or refused report may have changed the ballots. So a district that numbers its reports 10, 20, 30 always has to give the figure. If the missing report comes, the line can be sent again as it was.
- It has more votes than the district had ballots.

A line with an accepted report's number and votes, and no other field, is a repeat and is ignored.

Those rules have limits, and in each of these cases seats can be called safe too soon:
- A line that should have raised the ballots, and simply leaves `uncounted` out, looks like any other.
- A line that gives `uncounted` is taken at its word, whatever number it skips to. Its unknown fields are ignored, even `"uncouted": 500` beside `"uncounted": 0`.
- Only a gap in the numbers shows that a report was missed. If a lost or refused report shares its number with one that's accepted, such as a correction that wasn't given a higher number, figures are worked out without it.

## What's proved
These hold for every input, in the results that the screen is drawn from and that a snapshot holds. src/law.stet and src/specs/ have the exact terms.

- **A safe seat is kept.** However the uncounted ballots fall, a party wins its safe seats outright, and a bloc ends between its safe and its at most. That takes each district's last accepted report as true. Once no ballot is left, every seat that's won is safe.
- **Nothing is published unacknowledged.** No snapshot is saved while a change is waiting, and a review opens with just the changes that are. An acknowledgement covers only the chosen changes as that review listed them, and only counts once it's saved.
- **A snapshot is of one moment.** `s` reads the feed and election.json again, and saves nothing if either can't be read or the election's text has changed. The exception is a missing feed when nothing has been acknowledged, which can give a snapshot with no reports. All of the file's figures are for what that `s` read, so a correction that lands just before it waits like any other change. The file never replaces another, and `s` only reports success once it's saved.
- **The screen keeps what it last read.** Once the feed has been read, no key or timer puts earlier figures back.
- **The seats are right.** Among the parties that meet the threshold, each quotient that wins is strictly higher than each that doesn't. A tie names just the parties that are level. The last seat, its challengers and the gap, and a bloc's seats and verdict, are as described above. Every seat is counted once, and the totals are the sums over the districts.
- **No vote is counted twice, and no correction is missed.** A district's figures are those of its last accepted report alone, and a valid report that gives `uncounted` is accepted exactly when its number is higher than any accepted for that district. However many whole lines are added, a district either shows a new correction, or has a count that its uncounted ballots could have led to. Every line that isn't blank, accepted or a repeat is listed as refused, except that a last line which isn't JSON yet may be waited for.
- **A missing `uncounted` is worked out just when the rules above allow.** The district then has just as many ballots as before.

The proofs cover the calls that return, and nothing proves that the program never panics. They take Stet's libraries on trust, including how JSON is read and how files are saved. They stop before the screen, and can't tell whether an editor read what a review listed.

## What's only tested
- All that's drawn, that the feed is read between keys, and what each key does, including that `s` does save when nothing is waiting. Generated nights run through the whole program and are compared with a model.
- That acknowledgements and snapshots are whole and outlast a crash, a failing disk or a power cut, on a simulated machine, and that an older build's acknowledgements load.
- That a second screen is kept out, that one whose folder is replaced erases no other's acknowledgements, and that the warnings come and go as they should.
- That safe and at most aren't too cautious while ballots are left, that counting more ballots never lowers safe or raises at most, and that blocs change no party's figures.
- That the election has election.json's values, which lines are well-formed reports, and the reasons that are given for refusing either. A last line with no newline is waited for if it stops too soon, and refused if it has a mistake in it.
- That a report which stands has the ballots that its district meant, when figures are misspelled and reports are lost, delayed or repeated.
- That a report shows within a second with ten blocs, 20 parties and 52 seven-seat districts.
