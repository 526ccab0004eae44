# preplot

Fills a seismic survey's boundary with numbered sail lines and points, breaks them around exclusion
zones, and gives each piece a straight approach, and a run-out if it needs one.

    stet build
    tmp/main examples/gannet-bank.json tmp/plan

This prints `Gannet Bank: 56 lines, 33,593 points, 36,603,920 m² uncovered (9.89%)`, and writes:

| File | What it holds |
|-|-|
| `points/L1003_P1147.csv` | One sail line's points, in sailing order. It's named after its grid line and its first point. |
| `bridge.csv` | Each sail line's heading, first and last point, count and length, where its approach starts, and where any run-out ends. |
| `map.svg` | The boundary, zones, margins, lines, approaches and run-outs. Just the water that the account counts as uncovered is shaded: each gap, and the fringe of the boundary. Hover over one, or over a zone or its margin, for its name. A zone that's too small to see is marked with a dot. |
| `coverage.txt` | The area left uncovered: by reason, by zone, and gap by gap. |

The folder has to be new or empty, and can't be `.`. With `--replace` it may hold an earlier plan,
which is replaced whole, but no other files. A plan is known by its `bridge.csv`, so a folder is
refused if that's missing, or if it has a point file that isn't listed there. Don't add files
during a `--replace`: one that arrives after the new plan is written, while that's being flushed to
disk, is deleted with the old plan.

The exit code is 1 if the plan was saved but no line fits, 2 for a bad command line or survey, and 3
if the plan couldn't be saved. A million points take about 40 MB and a third of a second.

A survey is refused with exit code 2, before anything is written, if it breaks either of these
limits. They're checked in this order, and no option lifts them.
- The boundary, measured across the heading, can be at most 100,000 line spacings wide.
- At most 20,000,000 grid points can be inside the boundary, as the account's "Inside the boundary"
  row counts them. Zones make no difference.

Tens of thousands of zones, or hundreds of thousands of corners, are planned in seconds. These shapes
can still take a minute or more, with nothing printed meanwhile:
- One grid line that meets tens of thousands of zones, or of bays in the boundary or a zone. A row of
  30,000 boulders along the heading takes about 15 s, or 100 s in whole metres with `either_way`.
- A polygon with tens of thousands of long, slanting edges side by side, like a saw's teeth. Checking
  that 40,000 of them don't cross takes about 100 s.
- Thousands of long, thin zones that slant across the map, such as cables, among very many lines.
- Everything at once, such as 100,000 lines in whole metres, beside a coast of 400,000 edges with a
  margin of 22 km.

## Describing a survey
A survey is a JSON file, like [this one](examples/gannet-bank.json). A position is `[east, north]`.
Positions and lengths are in metres, up to 100,000,000, with at most three decimals.

| Field | Meaning |
|-|-|
| `name` | The title of the map and the account. |
| `boundary` | A polygon's corners, either way round. Its edges can't cross or touch. |
| `heading` | Degrees clockwise from grid north, 0 to 360. |
| `line_spacing`, `point_spacing` | The distance between lines, and between points on a line. |
| `cable_length` | The length of each approach. |
| `run_out` | Optional. The length of straight water that's needed beyond each line's last point. The default is 0. |
| `zones` | Optional. Each has a `name`, a `margin`, and either a `polygon` or a `circle` with a `centre` and a `radius`. |
| `min_line_length` | Optional. Shorter pieces are discarded. The default is the cable length. |
| `alternate` | Optional. If `true`, even-numbered lines are sailed against the heading. |
| `either_way` | Optional. If `true`, a piece may be sailed against its line's own way, which `heading` and `alternate` give. |
| `origin` | Optional. The position of line 1001, point 1001. |
| `decimals` | Optional. How many decimals positions are written with: 0, 1, 2 or 3. The default is 3. |

Point numbers rise along the heading, and line numbers to starboard of it. Without an `origin`, the
lines are centred on the boundary, and numbered from its port side and its rear. Zones never move
the grid. To keep the numbers when the *boundary* changes, copy the origin from `coverage.txt`.

### Approaches and run-outs
An approach or a run-out may leave the boundary or run over another piece, and covers nothing. It's
never shortened. If it would enter a margin, the line starts later or ends sooner, and only then is
it compared with the shortest line. Only the ship's track is kept clear: not the width of its
cables, nor its turns before an approach or after a run-out.

With a `run_out` above 0, the bridge list ends in two more columns, `run_out_east` and
`run_out_north`. The account gives the run-outs' length and the area that they cost, and the map
draws them in purple. `--replace` works on a plan with or without them.

### Sailing either way
A ship only needs its run-out to sail toward a margin, but a whole approach to sail away from one. So
`either_way` wins back water beside a zone, and about halves what the example leaves uncovered.

A *stretch* is a run of one line's points that neither the boundary nor a margin breaks. It's sailed
as no piece, one piece, or two in opposite ways. Each piece is long enough, and has its own whole
approach and run-out. They're chosen by these rules, in order:
1. Every point that's sailed without `either_way` is still sailed.
2. The most points are sailed.
3. There are the fewest pieces.
4. The most points are sailed the line's own way.

A piece's name, heading and point order follow the way that it's really sailed, and an arrowhead on
the map shows that way.

### Fewer decimals
Every east and north in the point files and the bridge list has just `decimals` decimals, and with 0
there's no decimal point. It's the millimetre figure, rounded to the nearest. A half goes away from
zero, and zero has no sign, so with one decimal -12.250 is -12.3, and -0.040 is 0.0. Headings,
lengths and areas still come from the grid, the account's origin keeps its millimetres, and the
survey's own figures may still have three decimals. `--replace` works whatever decimals a plan has.

**Fewer decimals can cost points beside a zone.** Whole metres move a position by up to 71 cm, tenths
by 7.1 cm and hundredths by 8 mm. If that would put a line, approach or run-out in a margin, then
the margin counts as that much wider along that piece, with its approach and run-out, and nowhere
else. The grid line is then planned again. The account and the map charge the loss to that zone. This
covers the way from each point to the next, and between any two positions in a row of the bridge
list. Every other grid line has the pieces that it has with three decimals. If planning a line again
would break the first rule of `either_way`, which is rare, that line is planned as it is without
`either_way`.

### Why a point is lost
For a lost point outside every margin, the account gives the first of these that's true:
1. "too short to use", if its approach and run-out would both be clear in some way that's allowed.
2. "approach blocked by" a zone, going its line's own way.
3. "run-out blocked by" a zone, going its line's own way.

## What's proved, checked and tested
Proved, for any run that doesn't panic:
- A line and point number name the same position whatever the zones are. That position follows
  from the survey's spacings and origin, to the nearest millimetre. Turning the heading into a
  direction, and choosing an origin when the survey gives none, are only tested.
- Every line is at least the minimum length, and has an approach of one cable length on the side
  that the ship comes from, and a whole run-out on the other. These lengths are on the grid: written
  in whole metres, one can be about 1.4 m shorter.
- Without `either_way`, every piece goes its line's own way.
- No point is sailed twice, lost twice, or both sailed and lost.
- No point that's sailed without `either_way` is lost with it, whatever the decimals.
- Three rules are proved once it's known where each grid line is inside the boundary, and where each
  zone closes it. Finding those places is only tested.
  - Every point inside the boundary is sailed or lost, and no other is.
  - A lost point is in the zone that's blamed, or in its margin, or else is given the first true
    reason under "Why a point is lost".
  - Without `either_way`, a piece only ends at the boundary or because of a zone.
- With fewer decimals, those rules count whatever more is closed for a zone as its margin. All of
  that lies where the zone's widened margin was found to meet the line, and nothing that was closed
  is opened. Finding those places is only tested. So are closing them only along a piece that would
  be rounded in, and when a line gives up `either_way`.
- The pieces that are chosen for a stretch are the best by the four rules under "Sailing either
  way". That the whole plan is made of those pieces is only tested.
- A point file has one row for each of its line's points, in sailing order. The bridge list has one
  row for each line, with that file's first point, last point and count. The column titles, each
  line's name and heading, and saving each file under its name are only tested.
- Each east and north of a point or an approach is the millimetre figure rounded to the nearest,
  with a half going away from zero, and is written with just the given decimals. That the point
  files are given the survey's `decimals` is only tested, and so are the run-out's two columns.
- Files are only written by saving the output folder as a whole, after it has been checked. That
  check, which tells a plan's files from your own, and passing `--replace` on to it, are only tested.
- No survey is planned or saved until it has passed the check of its size. That the check refuses
  just the surveys that are over a limit is only tested.

Checked on every run, before anything is written:
- No line, approach or run-out enters a zone or its margin. If one did, the program would panic. The
  check is in exact arithmetic, and is proved never to pass such a plan, even once its points are
  rounded to the millimetre. That proof covers the zones and edges that it passes over as too far
  away. With fewer decimals, it also takes the straight legs between written positions, and is proved
  never to pass one that enters. That it's given every leg in the files, and that the planner always
  passes the check, are only tested.

Only tested:
- Where the boundary and the zones cut each line. Plans are compared with a point-by-point model,
  which tries every place to cut a stretch in two, for their pieces, ways, reasons and blamed zones.
- Reading the survey, the areas, the account's text and the map. The map's shading is read back and
  compared with the plan, cell by cell, and so are zones and margins of every size.
- That a survey which uses neither `run_out` nor `either_way` gets the same files as it did before
  there were such fields, unless it asks for fewer decimals or its map has a polygon drawn as a dot.
- That `"decimals": 3` changes nothing, that fewer only change the pieces of a grid line that would
  be rounded into a margin, and that a margin is widened by no more than rounding can move a position.
  Without `either_way`, that a piece which stays clear is kept, unless it shares water with one that
  is cut back.
- That the folder holds one whole plan after a crash, a failing disk or two runs at once.
- That 60,000 zones, or a zone or boundary with 400,000 corners, are planned in seconds, even with
  many lines, a wide margin and fewer decimals, and that such a boundary is refused in seconds if it's
  over a limit.
- That passing over far edges and zones changes no file. Spans, obstacles and areas are compared with
  what trying every one gives, and whole plans with checksums from when the program did that.
