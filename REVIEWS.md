# Reviews

## 2027-01-08, at 6b3068a
Two bugs, both with `decimals` below 3. Neither breaks SPEC.md's three rules.

### Bug 1: fewer decimals take minutes beside a detailed coast with a wide margin
This prints a survey of 400 lines, whose one zone is a coast at 45° to them. Its arguments are the
coast's edges, the margin and the decimals. The two wide margins below are 3 and 12 nautical miles.

    import json, sys
    n, margin, decimals = map(int, sys.argv[1:])
    shore = [[60000 * i / n, (30000 * n + 60000 * i) / n] for i in range(n + 1)]
    print(json.dumps({
        "name": "Coast", "heading": 0, "line_spacing": 100, "point_spacing": 12.5,
        "cable_length": 6000, "decimals": decimals,
        "boundary": [[10000, 0], [50000, 0], [50000, 80000], [10000, 40000]],
        "zones": [{"name": "Land", "margin": margin, "polygon": shore + [[0, 90000]]}]}))

**Right answer:** a plan in seconds. README.md says that zones with hundreds of thousands of corners
are planned in seconds, and with three decimals these are.

**What it did,** in processor time, printing nothing meanwhile:

| Arguments | Time | With 3 decimals |
|-|-|-|
| `100000 500 1` | 5.7 s | 0.6 s |
| `100000 5556 0` | 99 s | 1.9 s |
| `30000 22224 1` | 201 s | 1.5 s |
| `30000 22224 2` | 211 s | 1.5 s |
| `100000 22224 1` | 10 minutes or more | 5.1 s |

The first four gave the same counts of lines and points, and the same uncovered area, as with three
decimals. A wavy coast of just 10,000 corners, with the widest margin, took 68 s against 0.6 s.

### Bug 2: whole metres lose a piece that isn't rounded into any margin

    {"name": "Quay", "heading": 0, "line_spacing": 100, "point_spacing": 25, "cable_length": 100,
     "origin": [10.4, 0], "boundary": [[0, 0], [50, 0], [50, 6000], [0, 6000]], "decimals": 0,
     "zones": [{"name": "Quay", "margin": 0, "polygon": [[-50, 0], [30, 0], [30, 10], [9.8, 10],
       [9.8, 5010], [30, 5010], [30, 5020], [10.1, 5020], [10.1, 6000], [-50, 6000]]}]}

With three decimals, the one grid line has two pieces at east 10.4, which whole metres write as 10.
L1001_P1006 runs from north 25 to 5000 with its approach, beside the edge at 9.8, and stays clear.
L1001_P1206 runs from north 5025 to 6000, beside the edge at 10.1, and would be rounded into the zone.

**Right answer:** L1001_P1006 is sailed, with 196 points and 4,875 m, and 18.33% is uncovered.
README.md widens the margin only "where that piece comes near it", which is north of 5025. The
program gives this answer if the same zone is entered as two, cut at north 5010.

**What it did:** it said "no usable line fits this survey", with exit code 1, and saved an empty plan.
The account has all 241 points "in Quay or its margin".

### For the owner to decide
README.md or NOTES.md allows each of these. Each was tried, and could hurt a user.
- **One rounded point can cost a whole line.** A 6 km line runs 0.5 m beside an L-shaped zone, and
  whole metres round it away from that side. Only its last point is rounded onto the zone's other
  arm, yet all 480 points are lost. Should it lose just the one? This bears on NOTES.md's open question.
- **Rounding can turn `either_way` off for a whole grid line,** even in stretches that it doesn't
  touch. A line through two rigs went from 32 points to 24. Four of those lie beyond the second rig,
  and could still be sailed toward it, but the account says "approach blocked". Should just the one
  stretch go its own way?
- **Different points can be written at one position,** with no warning. Points 0.5 m apart, in whole
  metres, have the norths 0, 1, 1, 2, 2. Should that be refused?
- **A written approach can be shorter than the cable.** One of 100.4 m became 100 m.
- **A zone between two lines costs no area.** A corridor over 40% of a survey left "0 m² uncovered".

### What else was tried, with no fault found
- About 9,600 drawn surveys, from 6 m to 200 km across, with every option, each with three decimals
  and with fewer. An independent checker read their files. It checked the clearance of each written
  leg exactly, the bridge list against the point files, the rounding, approaches and run-outs, that
  each point inside is listed once, the reasons and the areas. It also checked that zones move no
  point, and that `either_way` costs none.
- Both size limits, at the limit and just over. 20,000,000 points in whole metres took 3 s, and a
  boundary of 400,000 corners with 4,000 lines took 14 s.
- A dozen odd values of `decimals`, markup in names, a heading of -0, and a survey that's empty, cut
  short, piped in, linked, or has a byte order mark and Windows line endings.
- An output folder that's a link, is under one, is a file, or holds another plan. In 40 rounds of two
  runs at once, and of a killed run, the folder always held one whole plan.

The maps were parsed as XML, but not viewed. A file that arrives during the swap, which README.md
warns of, wasn't tried.
