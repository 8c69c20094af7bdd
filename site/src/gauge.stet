// The gauge fills with tea while the player lingers, and shows when to let go.
import ./bending
import ./racing
import ./rules/cups { three_cup_mark, two_cup_mark }
import ./rules/cycloid { Cycloid }
import ./rules/models
import ./rules/ride { Ride }
import ./rules/run { Releases, meeting_releases }
import ./rules/thread { Thread }
import ./rules/ticks { ticks_in, ticks_per_second, time_text }
import ./shelf { Cups }
import ./showing

data Band { label: Text, releases: Releases, is_current: Bool }

live full = most_tea() + ticks_per_second
live band = known_band()

// These are live values of their own, so that a drag doesn't work the releases out again.
live ridden = showing.threads.first_where(thread => thread.ramp == bending.bench.ramp)
live last_finished = showing.threads.last_where(thread => thread.ride_time() is not none)
live current_releases = releases_for(@ridden)
live last_releases = releases_for(@last_finished)

// A score from the workshop may be beaten by any amount, but nothing beats the cycloid.
fn most_tea() -> Int {
  if showing.place is :shelf(index) { return models.architects_teas[index] }
  showing.friend.ticks()
    - ticks_in(Cycloid.between(showing.model.start(), showing.model.finish()).seconds())
}

fn releases_for(thread: Thread?) -> Releases? {
  meeting_releases(showing.model, Ride.down(showing.model, try thread?.ramp))
}

// A ramp's time is only known once it's been ridden. Until then, the last one's is a guide.
fn known_band() -> Band? {
  if @current_releases is some(releases) {
    return Band { label: "let go here", releases, is_current: true }
  }

  number = try @last_finished?.number
  Band { label: "for No. {number}", releases: try @last_releases, is_current: false }
}

fn percent(ticks: Int) -> F64 { 100.0 * F64(ticks.clamp(0, @full)) / F64(@full) }

pub view Gauge() {
  <p class="tea">
    <strong role="timer" aria-label="Tea">{time_text(racing.round.lingered())}</strong>
    <small>
      if showing.notebook.best_tea() is some(best) { "best {time_text(best)}" } else { "of tea" }
    </small>
  </p>
  <div class="gauge">
    <div class="poured" style.width="{percent(racing.round.lingered())}%"></div>
    if @band is some(band) {
      (from, to) = (percent(band.releases.first), percent(band.releases.last))
      <div
        class="band"
        class.current={band.is_current}
        style.left="{from}%"
        style.width="{to - from}%"
      >
        <span>{band.label}</span>
      </div>
    }
    if showing.architects_tea is some(architects_tea) {
      <Marks two={two_cup_mark(architects_tea)} three={three_cup_mark(architects_tea)}/>
    }
  </div>
}

// Where the marks are close, the second label moves along to make room for the first.
view Marks(two: Int, three: Int) {
  (first, second) = (percent(two), percent(three))

  <div class="marks">
    <div class="notch" style.left="{first}%"></div>
    <div class="notch" style.left="{second}%"></div>
    <div class="mark" style.margin-left="{first}%" style.min-width="{second - first}%">
      <MarkLabel cups={2} ticks={two}/>
    </div>
    <div class="mark"><MarkLabel cups={3} ticks={three}/></div>
  </div>
}

view MarkLabel(cups: Int, ticks: Int) {
  <Cups earned={cups} shown={cups}/>
  <span class="mark-time">{time_text(ticks)}</span>
}
