// All of a survey's zones, and the shortcut that passes over those that are far from a route.
part of clearance

// The zones, and the `room` that a route has to leave beyond their margins.
pub type Exclusions { pub readonly zones: [Zone], pub readonly room: Size, extents: Scatter }
  claim @extents.items.size == @zones.size
  claim every at, zone in @zones { is_extent_of(@extents.items[at], zone, @room) }

spec fn is_extent_of(extent: Extent, zone: Zone, room: Int) -> Bool {
  match zone.shape {
    :circle(centre, radius) =>
      extent.bounds.holds(centre) and extent.reach == radius + zone.margin + room
    :polygon(polygon) => extent.bounds == polygon.bounds and extent.reach == zone.margin + room
  }
}

pub fn Exclusions.new(zones: [Zone], room: Size) -> Exclusions {
  claim identical(result.zones, zones) and result.room == room

  extents = zones.map(zone => Extent { bounds: zone.bounds(), reach: zone.reach() + room })
  Exclusions { zones, room, extents: Scatter(extents) }
}

// The indexes of the zones that are left, once those far from the route's strip are dropped.
fn Route.near_zones(self, exclusions: Exclusions) -> List<Size> {
  claim every at in result { at < exclusions.zones.size }
  claim every at, zone in exclusions.zones {
    result.has(at) or legs_keep_out(@positions, zone, exclusions.room)
  }

  prove every at, zone in exclusions.zones {
    every outer: Extent {
      if outer.holds(exclusions.extents.items[at])
          and @strip.keeps_from_all_in(outer.bounds, outer.reach) {
        legs_keep_out(@positions, zone, exclusions.room)
      }
    }
  } by {
    @far_zone_is_clear(zone, exclusions.room, exclusions.extents.items[at], outer)
  }

  exclusions.extents.near(extent => @strip.is_far_from_all_in(extent.bounds, extent.reach))
}

proof fn Route.far_zone_is_clear(self, zone: Zone, room: Size, extent: Extent, outer: Extent) {
  require is_extent_of(extent, zone, room), outer.holds(extent)
  require @strip.keeps_from_all_in(outer.bounds, outer.reach)

  claim legs_keep_out(@positions, zone, room)

  prove every edge: Segment {
    if extent.bounds.holds(edge.from) and extent.bounds.holds(edge.to) {
      stays_from(@positions, edge, extent.reach)
    }
  } by {
    prove every at in 1..@positions.size {
      stay_apart(leg_to(@positions, at), edge, extent.reach)
    } by {
      less_is_apart_too(leg_to(@positions, at), edge, outer.reach, extent.reach)
    }
  }

  if zone.shape is :polygon(polygon) {
    spec start = Segment { from: @positions[0], to: @positions[0] }
    if outer.bounds.holds(start.from) {
      never_meet(start, start, outer.reach, Places { one: 0, other: 0, steps: 1 })
    }

    polygon.only_encloses_its_bounds(start.from, polygon.corners.size)
    stays_outside(@positions, polygon, extent.reach, @positions.size)
  }
}

proof fn less_is_apart_too(one: Segment, other: Segment, distance: Int, less: Int) {
  require 0 <= less <= distance, stay_apart(one, other, distance)

  claim stay_apart(one, other, less)
}
