# preplot

Fills a seismic survey's boundary with numbered sail lines and points, breaks them around exclusion
zones, and gives each piece a straight approach.

    stet build
    tmp/main examples/gannet-bank.json tmp/plan

This prints `Gannet Bank: 56 lines, 33,593 points, 36,603,920 m² uncovered (9.89%)`, and writes:

| File | What it holds |
|-|-|
| `points/L1003_P1147.csv` | One sail line's points, in sailing order. It's named after its grid line and its first point. |
| `bridge.csv` | Each sail line's heading, first and last point, count and length, and where its approach starts. |
| `map.svg` | The boundary, zones, margins, lines, approaches and gaps. Hover over one for its name. |
| `coverage.txt` | The area left uncovered: by reason, by zone, and gap by gap. |

The folder has to be new or empty, and can't be `.`. With `--replace` it may hold an earlier plan,
which is replaced whole, but no other files.

The exit code is 1 if the plan was saved but no line fits, 2 for a bad command line or survey, and 3
if the plan couldn't be saved. There's no limit on its size, so check your units: a million points
take about 40 MB and a third of a second.

## Describing a survey
A survey is a JSON file, like [this one](examples/gannet-bank.json). A position is `[east, north]`.
Positions and lengths are in metres, up to 100,000,000, with at most three decimals.

| Field | Meaning |
|-|-|
| `name` | The title of the map and the account. |
| `boundary` | A polygon's corners, either way round. Its edges can't cross or touch. |
| `heading` | Degrees clockwise from grid north, 0 to 360. |
| `line_spacing`, `point_spacing` | The distance between lines, and between points on a line. |
| `cable_length` | The length of each approach. |
| `zones` | Optional. Each has a `name`, a `margin`, and either a `polygon` or a `circle` with a `centre` and a `radius`. |
| `min_line_length` | Optional. Shorter pieces are discarded. The default is the cable length. |
| `alternate` | Optional. If `true`, even-numbered lines are sailed against the heading. |
| `origin` | Optional. The position of line 1001, point 1001. |

Point numbers rise along the heading, and line numbers to starboard of it. Without an `origin`, the
lines are centred on the boundary, and numbered from its port side and its rear. Zones never move
the grid. To keep the numbers when the *boundary* changes, copy the origin from `coverage.txt`.

An approach may leave the boundary. If it would enter a margin, the line starts later. Only the
ship's track is kept clear: not the width of its cables, nor its turns before an approach or after a
last point.

## What's proved, checked and tested
Proved, for any run that doesn't panic:
- A line and point number name the same position whatever the zones are, and a point file's rows are
  consecutive numbers at those positions.
- A line's bridge entry has the same first point, last point and count as its point file's rows.
  Writing both as text is only tested.
- Given where a grid line is inside the boundary and where zones close it, each point is sailed or
  lost exactly once. What's sailed is long enough, and avoids the closed parts, along with its
  approach. What's lost has a true reason, and a line is only broken for an obstacle. Finding those
  parts, and gathering the pieces into a plan, are only tested, against a point-by-point model.

Checked on every run, before anything is written:
- No line or approach enters a zone or its margin. If one did, the program would panic. The check
  is in exact arithmetic, and is proved to pass only a track that stays beyond the margin of every
  edge and circle. That it spots a track wholly inside a polygon, and that the track it's given
  runs through the line's approach and points, are only tested.

Only tested:
- Reading the survey, turning the grid to the heading, the areas and the map.
- That the folder holds one whole plan after a crash, a failing disk or two runs at once.
