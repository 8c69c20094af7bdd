// The ways to change a plan. Each goes as far as the limits let it, and leaves the rest alone.
part of plan

pub type Part = roof | terrace | wall(Int) | gap(Int) | door(Int)
pub type Kind = wall | gap | door

// Shifting the whole of a part moves it, and shifting one side resizes it.
pub type Side = whole | left | right | bottom | top

pub fn Plan.parts(self) -> List<Part> {
  [Part.roof, Part.terrace]
    + List.filled_by(@walls.size, i => Part.wall(i))
    + List.filled_by(@gaps.size, i => Part.gap(i))
    + List.filled_by(@doors.size, i => Part.door(i))
}

// Nothing but this part differs between the two plans.
spec fn differ_only_in(part: Part, before: Plan, after: Plan) -> Bool {
  (part == :roof or after.roof == before.roof)
    and (part == :terrace or after.terrace == before.terrace)
    and after.walls.size == before.walls.size
    and after.gaps.size == before.gaps.size
    and after.doors.size == before.doors.size
    and (every i, wall in before.walls { part == :wall(i) or after.walls[i] == wall })
    and (every i, gap in before.gaps { part == :gap(i) or after.gaps[i] == gap })
    and (every i, door in before.doors { part == :door(i) or after.doors[i] == door })
}

pub fn Plan.shift(edit self, part: Part, side: Side, across: Int, up: Int) {
  claim differ_only_in(part, old self, self)

  // A press that goes nowhere changes nothing, and so makes no step to undo.
  claim if across == 0 and up == 0 { self == old self }

  match part {
    :roof => @roof = (@roof + up).clamp(max(lowest_roof, @terrace + least_drop), highest_roof)
    :terrace => @terrace = (@terrace + up).clamp(lowest_terrace, @roof - least_drop)
    :wall(i) => @walls[i] = @walls[i].shifted(side, across, up)
    :gap(i) => {
      (from, to) = @room_for_gap(i)
      @gaps[i] = @gaps[i].shifted(side, across, from, to)
    }
    :door(i) => @doors[i] = @doors[i].shifted(side, across, up)
  }
}

fn WallPlan.shifted(self, side: Side, across: Int, up: Int) -> WallPlan {
  match side {
    :whole => {
      x = across.clamp(left_edge - @left, right_edge - @right)
      y = up.clamp(-@bottom, top_edge - @top)
      WallPlan { ..self, left: @left + x, right: @right + x, bottom: @bottom + y, top: @top + y }
    }
    :left => WallPlan { ..self, left: (@left + across).clamp(left_edge, @right - thinnest_wall) }
    :right => WallPlan { ..self, right: (@right + across).clamp(@left + thinnest_wall, right_edge) }
    :bottom => WallPlan { ..self, bottom: (@bottom + up).clamp(0, @top - thinnest_wall) }
    :top => WallPlan { ..self, top: (@top + up).clamp(@bottom + thinnest_wall, top_edge) }
  }
}

// A gap stops short of the other one.
fn Plan.room_for_gap(self, index: Int) -> (Int, Int) {
  other = @gaps.get(1 - index) else return (left_edge, right_edge)
  if other.left < @gaps[index].left { return (other.right + gap_spacing, right_edge) }
  (left_edge, other.left - gap_spacing)
}

fn GapPlan.shifted(self, side: Side, across: Int, from: Int, to: Int) -> GapPlan {
  match side {
    :whole => {
      x = across.clamp(from - @left, to - @right)
      GapPlan { left: @left + x, right: @right + x }
    }
    :left => {
      left = (@left + across).clamp(max(from, @right - widest_gap), @right - narrowest_gap)
      GapPlan { ..self, left }
    }
    :right => {
      right = (@right + across).clamp(@left + narrowest_gap, min(to, @left + widest_gap))
      GapPlan { ..self, right }
    }
    :bottom | :top => self
  }
}

fn DoorPlan.shifted(self, side: Side, across: Int, up: Int) -> DoorPlan {
  growth = match side {
    :whole => {
      x = (@x + across).clamp(left_edge + @radius, right_edge - @radius)
      return DoorPlan { ..self, x, y: (@y + up).clamp(@radius, top_edge - @radius) }
    }
    :left => -across
    :right => across
    :bottom => -up
    :top => up
  }

  room = min(min(@x - left_edge, right_edge - @x), min(@y, top_edge - @y))
  DoorPlan { ..self, radius: (@radius + growth).clamp(smallest_radius, min(room, largest_radius)) }
}

pub fn Plan.set_material(edit self, index: Int, material: Material) {
  claim differ_only_in(:wall(index), old self, self)

  @walls[index] = WallPlan { ..@walls[index], material }
}

pub fn Plan.set_turning(edit self, index: Int, speed: Int, is_clockwise: Bool) {
  claim differ_only_in(:door(index), old self, self)

  @doors[index] = DoorPlan {
    ..@doors[index],
    speed: speed.clamp(slowest_door, fastest_door),
    is_clockwise,
  }
}

pub fn Plan.has_room_for(self, kind: Kind) -> Bool {
  match kind {
    :wall => @walls.size < max_walls
    :gap => @gaps.size < max_gaps
    :door => @doors.size < max_doors
  }
}

// Returns the new piece, or none if there are already as many of its kind as there can be.
pub fn Plan.add(edit self, kind: Kind) -> Part? {
  claim (result is not none) == (old self).has_room_for(kind)
  claim if result is none { self == old self }

  if not @has_room_for(kind) { return none }
  match kind {
    :wall => {
      // Each starts in a place of its own, so that it isn't hidden behind the last.
      places = [94, 120, 68, 146, 42, 172]
      left = places.first_where(x => @walls.all(it => it.left != x)) else panic("there are six")
      @walls.push(WallPlan { left, right: left + 12, bottom: 0, top: 20, material: :card })
      :wall(@walls.size - 1)
    }
    :gap => {
      // However wide the first gap is, one end of the board is clear of it.
      left = match @gaps.first() {
        none => 90
        some(first) => if first.left >= 58 { 30 } else { 150 }
      }

      @gaps.push(GapPlan { left, right: left + 20 })
      :gap(@gaps.size - 1)
    }
    :door => {
      x = if @doors.any(it => it.x == 130) { 70 } else { 130 }
      @doors.push(DoorPlan { x, y: 30, radius: 16, speed: 15, is_clockwise: false })
      :door(@doors.size - 1)
    }
  }
}

pub fn Plan.remove(edit self, part: Part) {
  match part {
    :roof | :terrace => {}
    :wall(i) => _ = @walls.remove(i)
    :gap(i) => _ = @gaps.remove(i)
    :door(i) => _ = @doors.remove(i)
  }
}
