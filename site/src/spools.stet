// The list of threads. Pointing at one picks it out, and pressing it bends the strip to match.
import ./bending
import ./drawing/threads { yarn_of }
import ./game
import ./racing
import ./rules/thread { Thread }
import ./rules/ticks { time_text }
import ./showing

// The number of the thread that's pointed at, or has the focus.
pub var picked: Size? = none

pub view Spools() {
  <ul class="spools" aria-label="Ride times">
    <li class="hers"><span class="bead"></span>"Her ride {time_text(showing.friend.ticks())}"</li>
    for thread in showing.threads.sorted_by(it => it.number) { <Spool thread={thread}/> }
  </ul>
}

view Spool(thread: Thread) {
  <li on.pointerenter={@picked = thread.number} on.pointerleave={@picked = none}>
    <button
      class="ghost small"
      aria-pressed={bending.bench.ramp == thread.ramp}
      disabled={racing.round.is_under_way()}
      data-tip="Bend the strip like this again"
      on.focus={@picked = thread.number}
      on.blur={@picked = none}
      on.click={game.apply(:replace(thread.ramp))}
    >
      <span class="bead" style.background-color={yarn_of(thread.color).color}></span>
      "No. {thread.number}: "
      if thread.ride_time() is some(ticks) { {time_text(ticks)} } else { "spilled" }
      if showing.notebook.best()?.ramp == thread.ramp { " ★" }
    </button>
  </li>
}
