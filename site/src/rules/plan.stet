// What's decided about a model in the workshop: its heights and its pieces. Lengths are in half
// meters, so a plan that's saved or sent and read back is exactly the same plan. The limits are on
// the types, and hold for one that's read from a link too.
import json { Json }

import ./model { Block, Door, Gap, Material, Model }
import ./vector { Vector }

part pieces

pub const lowest_roof = 60
pub const highest_roof = 96
pub const lowest_terrace = 10
pub const least_drop = 20

// Every piece lies wholly on this part of the board.
pub const left_edge = 10
pub const right_edge = 190
pub const top_edge = 100

pub const max_walls = 6
pub const thinnest_wall = 4

pub const max_gaps = 2
pub const narrowest_gap = 8
pub const widest_gap = 60
pub const gap_spacing = 8

pub const max_doors = 2
pub const smallest_radius = 10
pub const largest_radius = 24

type Across = Int where left_edge <= it <= right_edge
type Up = Int where 0 <= it <= top_edge
type Radius = Int where smallest_radius <= it <= largest_radius

// In degrees a second.
pub const slowest_door = 5
pub const fastest_door = 30
pub type Speed = Int where slowest_door <= it <= fastest_door

pub data WallPlan { left: Across, right: Across, bottom: Up, top: Up, material: Material }
  where right - left >= thinnest_wall and top - bottom >= thinnest_wall

pub data GapPlan { left: Across, right: Across } where narrowest_gap <= right - left <= widest_gap

pub data DoorPlan { x: Across, y: Up, radius: Radius, speed: Speed, is_clockwise: Bool }
  where left_edge + radius <= x <= right_edge - radius and radius <= y <= top_edge - radius

pub type Plan {
  pub readonly roof: Up,
  pub readonly terrace: Up,
  pub readonly walls: List<WallPlan>,
  pub readonly gaps: List<GapPlan>,
  pub readonly doors: List<DoorPlan>,
}
  claim lowest_roof <= @roof <= highest_roof
  claim lowest_terrace <= @terrace <= @roof - least_drop
  claim @walls.size <= max_walls and @gaps.size <= max_gaps and @doors.size <= max_doors
  claim if @gaps.size == 2 {
    @gaps[0].right + gap_spacing <= @gaps[1].left or @gaps[1].right + gap_spacing <= @gaps[0].left
  }

pub WallPlan is Json
pub GapPlan is Json
pub DoorPlan is Json
pub Plan is Json

// The limits again, written out in half meters, so that a slip in a constant can't move them.
pub proof fn keeps_to_the_limits(plan: Plan) {
  claim 2 * 30 <= plan.roof <= 2 * 48 and 2 * 5 <= plan.terrace <= plan.roof - 2 * 10
  claim plan.walls.size <= 6 and plan.gaps.size <= 2 and plan.doors.size <= 2
  claim every wall in plan.walls {
    2 * 5 <= wall.left
      and wall.left + 2 * 2 <= wall.right <= 2 * 95
      and 0 <= wall.bottom
      and wall.bottom + 2 * 2 <= wall.top <= 2 * 50
  }

  claim every i, gap in plan.gaps {
    2 * 5 <= gap.left
      and gap.right <= 2 * 95
      and 2 * 4 <= gap.right - gap.left <= 2 * 30
      and every j, other in plan.gaps {
        i == j or max(other.left - gap.right, gap.left - other.right) >= 2 * 4
      }
  }

  claim every door in plan.doors {
    2 * 5 <= door.radius <= 2 * 12
      and 5 <= door.speed <= 30
      and 2 * 5 <= door.x - door.radius
      and door.x + door.radius <= 2 * 95
      and 0 <= door.y - door.radius
      and door.y + door.radius <= 2 * 50
  }
}

pub fn meters_in(halves: Int) -> F64 { F64(halves) / 2.0 }
pub fn halves_in(meters: F64) -> Int { (meters * 2.0).round().to_int_clamped(-9999, 9999) }

// For the models that are written in the source, where one that breaks a limit is a bug.
pub fn Plan.of(model: Model) -> Plan {
  walls = model.blocks.map(block => WallPlan {
    left: halves_in(block.left),
    right: halves_in(block.right),
    bottom: halves_in(block.bottom),
    top: halves_in(block.top),
    material: block.material,
  })

  gaps = model.gaps.map(gap => GapPlan { left: halves_in(gap.left), right: halves_in(gap.right) })
  doors = model.doors.map(door => DoorPlan {
    x: halves_in(door.hub.x),
    y: halves_in(door.hub.y),
    radius: halves_in(door.radius),
    speed: door.degrees_a_second.abs().to_int() else panic("it isn't a speed"),
    is_clockwise: door.degrees_a_second < 0.0,
  })

  (roof, terrace) = (halves_in(model.roof), halves_in(model.terrace))
  fits = lowest_roof <= roof <= highest_roof
    and lowest_terrace <= terrace <= roof - least_drop
    and walls.size <= max_walls
    and gaps.size <= max_gaps
    and doors.size <= max_doors
    and (gaps.size < 2 or gaps[0].right + gap_spacing <= gaps[1].left)
  if not fits { panic("that model breaks a limit") }
  Plan { roof, terrace, walls, gaps, doors }
}

// All that a ride depends on. It has no title and no architect's line.
pub fn Plan.model(self) -> Model {
  Model {
    id: "workshop",
    title: "",
    brief: "",
    roof: meters_in(@roof),
    terrace: meters_in(@terrace),
    blocks: @walls.map(wall => wall.block()),
    gaps: @gaps.map(gap => Gap { left: meters_in(gap.left), right: meters_in(gap.right) }),
    doors: @doors.map(door => door.door()),
  }
}

fn WallPlan.block(self) -> Block {
  Block {
    left: meters_in(@left),
    right: meters_in(@right),
    bottom: meters_in(@bottom),
    top: meters_in(@top),
    material: @material,
  }
}

fn DoorPlan.door(self) -> Door {
  Door {
    hub: Vector(meters_in(@x), meters_in(@y)),
    radius: meters_in(@radius),
    degrees_a_second: F64(if @is_clockwise { -@speed } else { @speed }),
  }
}
