# preplot

preplot plans where a seismic survey ship will sail. The ship tows long sensor cables along parallel
lines to map the rock below the seabed. Its navigator describes the area to cover and the zones to
keep out of, and preplot writes the positions to sail through, a list for the bridge, a map, and an
account of the area that's left uncovered.

This page uses these words:
- A **grid line** is one of the numbered, parallel lines that are laid across the survey's boundary.
  Its numbered **points**, where measurements are taken, are evenly spaced along it.
- A **zone** is a place that the ship mustn't enter, and its **margin** is the water around it that
  the ship mustn't enter either.
- A **piece** is a part of a grid line that the ship sails in one go. A zone or a bend in the
  boundary can break a grid line into several. The program's summary and files call a piece a "line".
- An **approach** is the straight water before a piece, where the cables straighten. A **run-out** is
  straight water after it, which a survey may also ask for.

## Planning a survey
This survey is 300 m wide and 1,000 m long, with a rig near its middle. Save it as `survey.json`.

    {
      "name": "Strip",
      "boundary": [[0, 0], [300, 0], [300, 1000], [0, 1000]],
      "heading": 0,
      "line_spacing": 100,
      "point_spacing": 25,
      "cable_length": 100,
      "zones": [{"name": "Rig", "margin": 30, "circle": {"centre": [150, 450], "radius": 20}}]
    }

From the top of this project, build the program, and give it the survey and a folder for the plan.

    stet build
    tmp/main survey.json tmp/plan

The second command prints this summary.

    Strip: 4 lines, 114 points, 22,500 m² uncovered (7.50%)

Three grid lines run north, and the rig breaks the middle one in two, so there are four pieces. Five
points are lost in the rig's margin, and four more beyond it, to leave room for an approach. For a
survey of a real size, try [Gannet Bank](examples/gannet-bank.json).

The folder now has these files.

| File | What it holds |
|-|-|
| `points/L1002_P1026.csv` | Each piece has a file like this, with its points in sailing order. It's named after its grid line and its first point. It's plain CSV, and not P1/90 or SPS. |
| `bridge.csv` | The bridge list gives each piece's heading, first and last point, count and length, where its approach starts, and where any run-out ends. |
| `map.svg` | The map shows the boundary, zones, margins, pieces, approaches and run-outs, and shades the water that's uncovered. Hover over that, or over a zone or its margin, for its name. A zone that's too small to see is marked with a dot. |
| `coverage.txt` | The account gives the area that's left uncovered: by reason, by zone, and for each gap, which is a run of lost points. |

The exit code is 0 if all went well, 1 if the plan was saved but no piece fits, 2 for a bad command
line or survey, and 3 if the plan couldn't be saved.

### Replacing a plan
The folder has to be new or empty, and can't be `.`. With `--replace` it may hold an earlier plan,
which is replaced whole, but no other files. A plan is known by its `bridge.csv`, so a folder is
refused if that's missing, or if it has a point file that isn't listed there. Don't add files
during a `--replace`: one that arrives after the new plan is written, while that's being flushed to
disk, is deleted with the old plan.

## Describing a survey
A survey is a JSON file with the fields below. A position is `[east, north]` on a flat map grid.
Positions and lengths are in metres, up to 100,000,000, with at most three decimals.

| Field | Meaning |
|-|-|
| `name` | This is the title of the map and the account. |
| `boundary` | These are a polygon's corners, either way round. Its edges can't cross or touch. |
| `heading` | The grid lines run this many degrees clockwise from grid north, 0 to 360. |
| `line_spacing`, `point_spacing` | These are the distances between grid lines, and between the points on one. |
| `cable_length` | Each approach is this long. |
| `run_out` | Each run-out is this long. The default is 0. |
| `zones` | Each has a `name`, a `margin`, and either a `polygon` or a `circle` with a `centre` and a `radius`. There needn't be any. |
| `min_line_length` | Shorter pieces are discarded. The default is the cable length. |
| `alternate` | If it's `true`, even-numbered grid lines are sailed against the heading. The default is `false`. |
| `either_way` | If it's `true`, a piece may be sailed against its grid line's own way, which `heading` and `alternate` give. The default is `false`. |
| `origin` | This is the position of line 1001, point 1001. It may be left out. |
| `decimals` | Positions are written with this many decimals: 0, 1, 2 or 3. The default is 3. |

Point numbers rise along the heading, and line numbers to starboard of it. Without an `origin`, the
lines are centred on the boundary, and numbered from its port side and its rear. Zones never move
the grid. To keep the numbers when the *boundary* changes, copy the origin from `coverage.txt`.

### Approaches and run-outs
An approach or a run-out may leave the boundary or run over another piece, and covers nothing. It's
never shortened. If it would enter a margin, the piece starts later or ends sooner, and only then is
it compared with `min_line_length`. Only the ship's track is kept clear: not the width of its
cables, nor its turns before an approach or after a run-out. So include half the width of the
cables in each margin.

With a `run_out` above 0, the bridge list ends in two more columns, `run_out_east` and
`run_out_north`. The account gives the run-outs' length and the area that they cost, and the map
draws them in purple. `--replace` works on a plan with or without them.

### Sailing either way
A ship only needs its run-out to sail toward a margin, but a whole approach to sail away from one.
So `either_way` wins back water beside a zone, and about halves what Gannet Bank leaves uncovered.

A *stretch* is a run of one grid line's points that neither the boundary nor a margin breaks. It's
sailed as no piece, one piece, or two in opposite ways. Each piece is long enough, and has its own
whole approach and run-out. They're chosen by these rules, in order:
1. Every point that's sailed without `either_way` is still sailed.
2. The most points are sailed.
3. There are the fewest pieces.
4. The most points are sailed the line's own way.

A piece's name, heading and point order follow the way that it's really sailed, and an arrowhead on
the map shows that way.

### Fewer decimals
Every east and north in the point files and the bridge list has just `decimals` decimals, and with 0
there's no decimal point. It's the millimetre figure, rounded to the nearest. A half goes away from
zero, and zero has no sign, so with one decimal -12.250 is -12.3, and -0.040 is 0.0. Headings,
lengths and areas still come from the grid, the account's origin keeps its millimetres, and the
survey's own figures may still have three decimals. As it's written in whole metres, a piece,
approach or run-out can be about 1.4 m shorter than on the grid. `--replace` works whatever decimals
a plan has.

**Fewer decimals can cost points beside a zone.** Whole metres move a position by up to 71 cm,
tenths by 7.1 cm and hundredths by 8 mm. If that would put a piece, approach or run-out in a margin,
then the margin is widened by that much along that piece, with its approach and run-out, and nowhere
else. The grid line is then planned again. The account and the map charge the loss to that zone.
This covers the way from each point to the next, and between any two positions in a row of the
bridge list. Every other grid line has the pieces that it has with three decimals. If planning a
line again would break the first rule of `either_way`, which is rare, that line is planned as it is
without `either_way`.

### Why a point is lost
For a lost point outside every margin, the account gives the first of these that's true:
1. "too short to use", if its approach and run-out would both be clear in some way that's allowed.
2. "approach blocked by" a zone, going its line's own way.
3. "run-out blocked by" a zone, going its line's own way.

## Limits and speed
A million points take about 40 MB of disk, and a third of a second.

A survey is refused with exit code 2, before anything is written, if it breaks either of these
limits. They're checked in this order, and no option lifts them.
- The boundary, measured across the heading, can be at most 100,000 line spacings wide.
- At most 20,000,000 grid points can be inside the boundary, as the account's "Inside the boundary"
  row counts them. Zones make no difference.

Tens of thousands of zones, or hundreds of thousands of corners, are planned in seconds. These shapes
can still take a minute or more, with nothing printed meanwhile:
- One grid line that meets tens of thousands of zones, or of bays in the boundary or a zone. A row of
  30,000 boulders along the heading takes about 15 s, or 100 s in whole metres with `either_way`.
- A polygon with tens of thousands of long, slanting edges side by side, like a saw's teeth. Checking
  that 40,000 of them don't cross takes about 100 s.
- Thousands of long, thin zones that slant across the map, such as cables, among very many lines.
- Everything at once, such as 100,000 lines in whole metres, beside a coast of 400,000 edges with a
  margin of 22 km.

The map keeps every corner. One with a polygon of 300,000 or more may be too large for librsvg to
open.

## What's proved and what's tested
### Proved
The compiler proves these rules for every survey, in any run that doesn't panic.
- A line and point number name the same position whatever the zones are. That position follows from
  the grid's origin, direction and spacings, to the nearest millimetre. The grid has the survey's
  spacings, and its origin if it gives one.
- On the grid, every piece is at least the minimum length. It has an approach of one cable length on
  the side that the ship comes from, and a whole run-out on the other.
- Without `either_way`, every piece goes its grid line's own way.
- No point is sailed twice, lost twice, or both sailed and lost.
- No point that's sailed without `either_way` is lost with it, whatever the decimals.
- The pieces that are chosen for a stretch are the best by the four rules under "Sailing either way".
- A point file has one row for each of its piece's points, in sailing order. The bridge list has one
  row for each piece, with that file's first point, last point and count.
- Each east and north of a point or an approach is the millimetre figure rounded to the nearest,
  with a half going away from zero, and is written with just the given decimals.
- Files are only written by saving the output folder as a whole, after that folder has been checked.
- No survey is planned or saved until it has passed the check of its size.

The next rules are proved from where each grid line was found to be inside the boundary, in a margin
or in a margin as it would be widened for rounding. Finding those places is only tested.
- Every point inside the boundary is sailed or lost, and no other is.
- A lost point is in the zone that's blamed, or in its margin, or else is given the first true reason
  under "Why a point is lost".
- Without `either_way`, a piece only ends at the boundary or because of a zone.
- Fewer decimals open no water that was closed. Whatever more they close for a zone is in its widened
  margin, and counts as its margin in the rules above.

### Checked on every run
Before anything is written, the program checks that no piece, approach or run-out enters a zone or
its margin, and panics if one does. The check is in exact arithmetic. It's proved never to pass such
a plan, even once the points are rounded to the millimetre, and even for the zones and edges that it
skips as too far away. With fewer decimals, it also checks the straight legs between written
positions, and is proved never to pass one that enters.

### Only tested
Tests cover the rest, including the code that leads to and from the proved rules.
- **The survey.** They cover reading it, turning its heading into a direction, choosing an origin
  when it gives none, and refusing just the surveys that are over a limit.
- **The plan.** Plans are compared with a slow model that judges one point at a time, and tries every
  place to cut a stretch in two. That tests where the boundary and the zones cut each grid line,
  which zones are blamed, and that the whole plan is made of the best pieces.
- **The check.** They show that the planner passes it, and that it's given every leg in the files.
- **Fewer decimals.** A margin is only widened along a piece that would be rounded into it, and by no
  more than rounding can move a position. No other grid line changes, and `"decimals": 3` changes
  nothing. Without `either_way`, a piece that stays clear is kept, unless it shares water with one
  that's cut back. When a grid line gives up `either_way` is also only tested.
- **The listings.** They cover the column titles, each piece's name and heading, the run-out's two
  columns, giving the point files the survey's `decimals`, and saving each file under its name.
- **The account and the map.** They cover the areas and the account's text. The map is read back, and
  its shading is compared with the plan cell by cell, as are zones and margins of every size.
- **Saving.** They cover telling a plan's files from your own, and obeying `--replace`. The folder
  holds one whole plan after a crash, a failing disk or two runs at once.
- **Speed.** A survey with 60,000 zones, or with a zone or boundary of 400,000 corners, is planned or
  refused in seconds, even with many lines, a wide margin and fewer decimals. Skipping far edges and
  zones gives the same results as trying every one.
- **Whole plans.** The files of about 200 surveys are compared with checksums.
