# Election Night Seat Watch

A newsroom screen that turns partial vote counts into proportional seats, and sets safe seats apart from those that could still move. It follows a feed of district reports, shows each district's last seat, its nearest challenger and the votes between them, and saves snapshots for publication once editors have acknowledged the changes.

## Try it
This builds the program and plays an invented night, a report a second. Watch for the correction in Dunmere and the tie in Outer Skerries. The terminal should be at least 80 by 24.

    stet release
    mkdir -p tmp/night && cp demo/election.json tmp/night/
    while read -r report; do echo "$report"; sleep 1; done < demo/night.jsonl > tmp/night/reports.jsonl &
    out/main tmp/night

| Key | What it does |
|-|-|
| Up, Down, Page Up, Page Down, Home, End | Move through a list |
| Enter | Show the district's votes and quotients |
| c | Review the changes. There `a` acknowledges one, and `A` all of them |
| s | Save a snapshot, if no change is waiting |
| Esc | Go back |
| q | Quit |

## The folder
**election.json** is read at the start.

    {
      "name": "Town Council",
      "method": "dhondt",
      "threshold_percent": 5,
      "parties": [
        {"code": "ASH", "name": "Ash Party", "color": "red"},
        {"code": "ELM", "name": "Elm Party", "color": "green"},
        {"code": "OAK", "name": "Oak Party", "color": "blue"}
      ],
      "districts": [
        {"name": "Harbour", "seats": 5},
        {"name": "Hill", "seats": 3, "parties": ["ASH", "OAK"]}
      ]
    }

- `method` is `dhondt` (1, 2, 3, …), `sainte_lague` (1, 3, 5, …) or `modified_sainte_lague` (1.4, 3, 5, …).
- `threshold_percent` is optional, has up to two decimals and applies within each district.
- The chart seats the parties from left to right in this order. The colors are red, orange, yellow, green, teal, blue, purple, pink, brown and gray.
- Every party stands in a district, unless the district lists its own. A district can have up to 1,000 seats and a trillion ballots.

**reports.jsonl** is read twice a second. Add a line for each report:

    {"district": "Hill", "number": 1, "votes": {"ASH": 4100, "OAK": 1800}, "uncounted": 900}

`votes` is the whole count so far, for every party on the ballot. `uncounted` is an upper limit on the ballots still to come. A report replaces the district's earlier one, so give an update or a correction a higher `number`.

The program writes **acknowledged.json**, and a JSON file in **snapshots/** for each snapshot, named by its time in UTC. A snapshot has the totals, each district's result and report number, and the lines that were refused.

## What's proved
These hold for every input, in any call that returns.

- **Seats.** In a district, each quotient that wins is strictly higher than each that doesn't, among the parties that meet the threshold. Seats that are won and seats that are open add up to the district's. Seats are open only if more parties are exactly level than there are seats for, or if no party qualifies. A party never has fewer seats than one with no more votes.
- **Safe seats.** However the uncounted ballots fall, a party wins its safe seats outright. That takes the latest report as true, so a correction can still withdraw one.
- **The gap.** It's the fewest new votes with which a given party meets the threshold and passes a given holder's last quotient. Choosing the holder and the challenger is only tested.
- **Corrections.** Once a line is accepted as a report, it replaces the district's count exactly when its number is higher. It's marked as a correction if the earlier report didn't allow for its votes. The board never keeps a result from a report that has been replaced.
- **Snapshots.** One can be made exactly when no change is waiting, and its districts are all from one board. It's saved by a call that never replaces a file. What counts as a change is only tested.

## What's only tested
- That the safe bound isn't too cautious. On small districts it's compared with every way that the count could finish, and matches exactly when there's no threshold or no ballot is left.
- Reading the two files, putting names to a district's figures, adding up the totals, and all that's on the screen.
- That an acknowledgement covers only what was in the editor's list, and outlasts a crash.
- That a snapshot is whole or absent on a simulated machine that fails as it's saved.

Ranges and indexes that aren't proved are checked at run time.
