// A survey's zones with their margins, turned to the grid, and the parts of a line that they close.
import ./outline { Outline, is_aside }
import ./scatter { Scatter }
import ./stretches { Obstacle }

// There's an outline for each zone, in the survey's order.
pub type Margins { pub readonly outlines: List<Outline>, extents: Scatter }

pub fn Margins.new(take outlines: List<Outline>) -> Margins {
  claim result.outlines == old outlines

  Margins { extents: Scatter(outlines.map(outline => outline.extent())), outlines }
}

pub fn Margins.widened_by(self, extra: Size) -> Margins {
  Margins {
    outlines: @outlines.map(outline => Outline { ..outline, reach: outline.reach + extra }),
    extents: @extents.widened_by(extra),
  }
}

// The parts of the line at `across` that each zone closes, in the zones' order.
pub fn Margins.obstacles_at(self, across: Int) -> List<Obstacle> {
  claim every obstacle in result {
    obstacle.zone < @outlines.size and @outlines[obstacle.zone].spans(across).has(obstacle.span)
  }

  var obstacles = List<Obstacle>()
  for zone in @extents.near(extent => is_aside(extent, extent.reach, across, across)) {
    for span in @outlines[zone].spans(across) { obstacles.push(Obstacle { zone, span }) }
  }

  obstacles
}
