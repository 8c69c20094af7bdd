// The fields and buttons for building. They take the same room whichever part is chosen, so that
// the model never moves under a pointer.
import icons { Icon }

import ./building
import ./rules/drafting { Drafting }
import ./rules/model { Material }
import ./rules/plan { DoorPlan, GapPlan, Kind, Side, WallPlan, halves_in, meters_in }
import ./typing { NumberField, TitleField }
import ./words { name_of }

pub view DraftingPanel(board: Drafting) {
  live plan = board.design.plan
  live parts = @plan.parts()

  <div class="controls under drafting">
    <div class="names">
      <TitleField title={board.design.title} on.set={building.apply(:retitle(value))}/>
      <label>
        "Part"
        <select
          value={@parts.find(board.chosen) else 0}
          on.change={building.apply(:choose(@parts[value]))}
        >
          for i, part in @parts key i { <option value={i}>{name_of(part)}</option> }
        </select>
      </label>
    </div>
    <div class="measures" key={name_of(board.chosen)}>
      match board.chosen {
        :roof => <Length label="Height" halves={@plan.roof} side={:whole} is_upward/>
        :terrace => <Length label="Height" halves={@plan.terrace} side={:whole} is_upward/>
        :wall(i) => if @plan.walls.get(i) is some(wall) { <WallFields wall={wall}/> }
        :gap(i) => if @plan.gaps.get(i) is some(gap) { <GapFields gap={gap}/> }
        :door(i) => if @plan.doors.get(i) is some(door) { <DoorFields door={door}/> }
      }
    </div>
    <div class="row tools" role="group" aria-label="Tools">
      for kind in Kind.all {
        <button
          class="ghost"
          aria-label="Add a {kind.name}"
          disabled={not @plan.has_room_for(kind)}
          on.click={building.apply(:add(kind))}
        >
          <Icon name={icons.plus}/><span class="kind">{kind.name}</span>
        </button>
      }
      <button
        class="ghost"
        disabled={board.chosen is :roof | :terrace}
        on.click={building.apply(:remove)}
      >
        <Icon name={icons.trash}/>"Remove"
      </button>
      <button class="ghost" disabled={not board.can_undo()} on.click={building.apply(:undo)}>
        <Icon name={icons.undo_2}/>"Undo"
      </button>
    </div>
  </div>
}

view WallFields(wall: WallPlan) {
  <Length label="Left" halves={wall.left} side={:whole}/>
  <Length label="Width" halves={wall.right - wall.left} side={:right}/>
  <Length label="Base" halves={wall.bottom} side={:whole} is_upward/>
  <Length label="Height" halves={wall.top - wall.bottom} side={:top} is_upward/>
  <label>
    "Made of"
    <select value={wall.material} on.change={building.apply(:material(value))}>
      for material in Material.all { <option value={material.name}>{material.name}</option> }
    </select>
  </label>
}

view GapFields(gap: GapPlan) {
  <Length label="Left" halves={gap.left} side={:whole}/>
  <Length label="Width" halves={gap.right - gap.left} side={:right}/>
}

view DoorFields(door: DoorPlan) {
  fn set_speed(typed: F64) {
    building.apply(:turning(typed.round().to_int_clamped(), door.is_clockwise))
  }

  fn set_clockwise(is_clockwise: Bool) { building.apply(:turning(door.speed, is_clockwise)) }

  <Length label="Across" halves={door.x} side={:whole}/>
  <Length label="Up" halves={door.y} side={:whole} is_upward/>
  <Length label="Radius" halves={door.radius} side={:right}/>
  <NumberField label="Speed, °/s" number={F64(door.speed)} step={1.0} on.set={set_speed(value)}/>

  // A switch's own key is Space, but that works the red button.
  <label>
    "Clockwise"
    <input
      type="checkbox"
      role="switch"
      checked={door.is_clockwise}
      on.change={set_clockwise(checked)}
      on.keydown.enter={if not event.repeat { set_clockwise(not door.is_clockwise) }}
    />
  </label>
}

// Typing a length shifts a side of the chosen part, and so stops where a drag would.
view Length(label: Str, halves: Int, side: Side, is_upward: Bool = false) {
  fn set(meters: F64) {
    by = halves_in(meters) - halves
    building.apply(if is_upward { :shift(side, 0, by) } else { :shift(side, by, 0) })
  }

  <NumberField label="{label}, m" number={meters_in(halves)} step={0.5} on.set={set(value)}/>
}
