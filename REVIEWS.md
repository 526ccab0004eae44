# Reviews
Bugs 1 to 5 below are fixed, and each has a test. What's left for the owner to decide is as it was.

## 2027-01-08, at 6b3068a
Two bugs, both with `decimals` below 3. Neither breaks SPEC.md's three rules.

### Bug 1: fewer decimals take minutes beside a detailed coast with a wide margin
This prints a survey of 400 lines, whose one zone is a coast at 45° to them. Its arguments are the
coast's edges, the margin and the decimals. The two wide margins below are 3 and 12 nautical miles.

    import json, sys
    n, margin, decimals = map(int, sys.argv[1:])
    shore = [[60000 * i / n, (30000 * n + 60000 * i) / n] for i in range(n + 1)]
    print(json.dumps({
        "name": "Coast", "heading": 0, "line_spacing": 100, "point_spacing": 12.5,
        "cable_length": 6000, "decimals": decimals,
        "boundary": [[10000, 0], [50000, 0], [50000, 80000], [10000, 40000]],
        "zones": [{"name": "Land", "margin": margin, "polygon": shore + [[0, 90000]]}]}))

**Right answer:** a plan in seconds. README.md says that zones with hundreds of thousands of corners
are planned in seconds, and with three decimals these are.

**What it did,** in processor time, printing nothing meanwhile:

| Arguments | Time | With 3 decimals |
|-|-|-|
| `100000 500 1` | 5.7 s | 0.6 s |
| `100000 5556 0` | 99 s | 1.9 s |
| `30000 22224 1` | 201 s | 1.5 s |
| `30000 22224 2` | 211 s | 1.5 s |
| `100000 22224 1` | 10 minutes or more | 5.1 s |

The first four gave the same counts of lines and points, and the same uncovered area, as with three
decimals. A wavy coast of just 10,000 corners, with the widest margin, took 68 s against 0.6 s.

### Bug 2: whole metres lose a piece that isn't rounded into any margin

    {"name": "Quay", "heading": 0, "line_spacing": 100, "point_spacing": 25, "cable_length": 100,
     "origin": [10.4, 0], "boundary": [[0, 0], [50, 0], [50, 6000], [0, 6000]], "decimals": 0,
     "zones": [{"name": "Quay", "margin": 0, "polygon": [[-50, 0], [30, 0], [30, 10], [9.8, 10],
       [9.8, 5010], [30, 5010], [30, 5020], [10.1, 5020], [10.1, 6000], [-50, 6000]]}]}

With three decimals, the one grid line has two pieces at east 10.4, which whole metres write as 10.
L1001_P1006 runs from north 25 to 5000 with its approach, beside the edge at 9.8, and stays clear.
L1001_P1206 runs from north 5025 to 6000, beside the edge at 10.1, and would be rounded into the zone.

**Right answer:** L1001_P1006 is sailed, with 196 points and 4,875 m, and 18.33% is uncovered.
README.md widens the margin only "where that piece comes near it", which is north of 5025. The
program gives this answer if the same zone is entered as two, cut at north 5010.

**What it did:** it said "no usable line fits this survey", with exit code 1, and saved an empty plan.
The account has all 241 points "in Quay or its margin".

### For the owner to decide
README.md or NOTES.md allows each of these. Each was tried, and could hurt a user.
- **One rounded point can cost a whole line.** A 6 km line runs 0.5 m beside an L-shaped zone, and
  whole metres round it away from that side. Only its last point is rounded onto the zone's other
  arm, yet all 480 points are lost. Should it lose just the one? This bears on NOTES.md's open question.
- **Rounding can turn `either_way` off for a whole grid line,** even in stretches that it doesn't
  touch. A line through two rigs went from 32 points to 24. Four of those lie beyond the second rig,
  and could still be sailed toward it, but the account says "approach blocked". Should just the one
  stretch go its own way?
- **Different points can be written at one position,** with no warning. Points 0.5 m apart, in whole
  metres, have the norths 0, 1, 1, 2, 2. Should that be refused?
- **A written approach can be shorter than the cable.** One of 100.4 m became 100 m.
- **A zone between two lines costs no area.** A corridor over 40% of a survey left "0 m² uncovered".

### What else was tried, with no fault found
- About 9,600 drawn surveys, from 6 m to 200 km across, with every option, each with three decimals
  and with fewer. An independent checker read their files. It checked the clearance of each written
  leg exactly, the bridge list against the point files, the rounding, approaches and run-outs, that
  each point inside is listed once, the reasons and the areas. It also checked that zones move no
  point, and that `either_way` costs none.
- Both size limits, at the limit and just over. 20,000,000 points in whole metres took 3 s, and a
  boundary of 400,000 corners with 4,000 lines took 14 s.
- A dozen odd values of `decimals`, markup in names, a heading of -0, and a survey that's empty, cut
  short, piped in, linked, or has a byte order mark and Windows line endings.
- An output folder that's a link, is under one, is a file, or holds another plan. In 40 rounds of two
  runs at once, and of a killed run, the folder always held one whole plan.

The maps were parsed as XML, but not viewed. A file that arrives during the swap, which README.md
warns of, wasn't tried.

## 2027-01-08, at 7de468d
This looked where the review above didn't: at many zones, the map as it's drawn, and a failing disk.
It found three more bugs, all with the default three decimals. None breaks SPEC.md's three rules.
Bugs 1 and 2 weren't tried again, since the code hasn't changed. Times are processor time.

### Bug 3: tens of thousands of small zones take minutes
This prints a 20 km by 15 km site with as many boulders as its argument says, each a small circle.

    import json, random, sys
    random.seed(1)
    print(json.dumps({
        "name": "Site", "heading": 30, "line_spacing": 10, "point_spacing": 6.25, "cable_length": 100,
        "boundary": [[0, 0], [20000, 0], [20000, 15000], [0, 15000]],
        "zones": [{"name": f"B{i}", "margin": 10, "circle": {"radius": 2,
                   "centre": [random.randrange(20000), random.randrange(15000)]}}
                  for i in range(int(sys.argv[1]))]}))

**Right answer:** a plan in seconds. The survey has a quarter of the points that the limit allows,
nothing limits the zones, and each boulder touches only two or three grid lines.

**What it did,** printing nothing meanwhile:

| Boulders | Time | Sail lines |
|-|-|-|
| 1,000 | 1.3 s | 4,758 |
| 10,000 | 23 s | 22,107 |
| 30,000 | 152 s | 43,291 |
| 100,000, with a 50 m cable | stopped after nearly 10 minutes | |

### Bug 4: a detailed boundary or coast takes over a minute once there are many lines
This prints a winding corridor, 300 km by 2 km, with 400,000 corners and a line across it every 10 m.

    import json, math
    side = lambda north: [[1.5 * i, round(north + 2000 * math.sin(i / 3000), 3)] for i in range(200000)]
    print(json.dumps({
        "name": "Route", "heading": 0, "line_spacing": 10, "point_spacing": 12.5, "cable_length": 100,
        "boundary": side(0) + side(2000)[::-1]}))

**Right answer:** a plan in seconds, as README.md says of zones and boundaries with hundreds of
thousands of corners. The survey is well within both limits, and README.md only excepts fewer decimals.

**What it did:** it took 103 s, for 30,000 lines and 4,800,117 points. Bug 1's coast, with the
arguments `400000 22224 3` and a `line_spacing` of 25, took 68 s for 1,600 lines.

### Bug 5: a very small polygon vanishes from the map, and so does its whole margin

    {"name": "Well", "heading": 90, "line_spacing": 500, "point_spacing": 25, "cable_length": 6000,
     "boundary": [[0, 0], [100000, 0], [100000, 80000], [0, 80000]],
     "zones": [{"name": "Wellhead", "margin": 2000, "polygon":
       [[30000, 82500], [30000.5, 82500], [30000.5, 82500.5], [30000, 82500.5]]}]}

**Right answer:** the map shows a margin 4 km across, which is 34 pixels, 500 m north of the boundary.
README.md says that the map holds the zones and margins. It shows this one if it's given as a circle.

**What it did:** as librsvg draws it, the map is the same, pixel for pixel, as with no zone at all.
Inside the boundary, such a zone leaves a patch of "Uncovered", with no zone or margin on it. The
lines still keep clear. It takes a polygon under about a metre across on a survey 100 km long, and
depends on its place: one of the same size at [50000, 40000] is drawn.

### For the owner to decide
Each of these was tried, and could hurt a user. README.md or NOTES.md allows the first three.
- **A file that arrives during the swap is deleted,** with exit code 0 and no warning. This was seen
  with the swap held up for 1.5 s. Without `--replace`, the save is refused and the file is kept.
- **A slip in a survey can empty a good plan.** With `--replace` and a cable of 10,000 m in place of
  100, no line fitted, and the old point files and an edit to the account were gone.
- **A team's shared folder stops being shared.** An empty one with mode 2775 came back as 755.
- **A very detailed map doesn't open in librsvg,** with its default limits, though it's valid XML. A
  round boundary of 300,000 corners or zone of 350,000 gave "Premature end of data". One of 250,000
  opened. Should the map leave out detail that's too fine to see?

### What else was tried, with no fault found
- About 70,000 drawn surveys on a lattice, so that corners, edges and margins tie with lines and
  points. They ran from millimetres to 80,000 km across, out to the largest coordinates, with every
  option. None panicked. In about 59,000 of them:
  - Copying the account's origin gave the same files, unless it was beyond 100,000 km and refused.
  - Reversing the corners and the zones, and entering a zone twice, gave the same bridge list.
  - Arrowheads pointed along the bridge list's headings. With three decimals, the map's approaches and
    run-outs were at its positions, by the scale bar.

  The rest, all under a metre across, had a line end off the map, and weren't checked further.
- Maps drawn by librsvg and looked at: run-outs, `either_way`, 3,432 lines, wide margins and a pipeline.
- An error forced into each write, flush, close and open of a `--replace` in turn, and into its swap,
  and a disk that can't swap. The folder always held one whole plan, which was the new one after exit
  code 0. If the flush after the swap fails, it's the new one with exit code 3, and the message says
  that it "may or may not have been done".
- About 50 odd fields: exponents, numbers in quotes, nulls, repeated and misspelled keys, and names
  with emoji, markup or invisible characters.
- Folder names that are long, aren't UTF-8 or end in `..`, one plan inside another, running from
  inside the plan, and a bridge list with a byte order mark and Windows line endings.

There's no browser here, so the map wasn't seen in one, and hovering wasn't tried.
