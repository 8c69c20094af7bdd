// The gauge fills with tea while the player lingers, and shows when to let go.
import ./game
import ./rules/notebook { two_cup_mark }
import ./rules/run { leeway, level_release }
import ./rules/ticks { ticks_per_second, time_text }
import ./shelf { Cups }

// The releases that would bring a ramp in level.
data Band { label: Text, middle: Int, is_current: Bool }

live full = game.par + ticks_per_second
live band = known_band()

// A ramp's time is only known once it's been ridden. Until then, the last one's is a guide.
fn known_band() -> Band? {
  is_ridden = game.threads.any(thread => thread.ramp == game.bench.ramp)
  is_clear = game.forecast.verdict == :together
  if is_ridden and is_clear and level_release(game.model, game.ride) is some(middle) {
    return Band { label: "let go here", middle, is_current: true }
  }

  last = try game.threads.last_where(thread => thread.ride_time() is not none)
  middle = game.friend.ticks() - last.run.ticks
  if middle < 0 { return none }
  Band { label: "for No. {last.number}", middle, is_current: false }
}

fn percent(ticks: Int) -> F64 { 100.0 * F64(ticks.clamp(0, @full)) / F64(@full) }

pub view Gauge() {
  <p class="tea">
    <strong role="timer" aria-label="Tea">{time_text(game.round.lingered())}</strong>
    <small>
      if game.notebook.best_tea() is some(best) { "best {time_text(best)}" } else { "of tea" }
    </small>
  </p>
  <div class="gauge">
    <div class="poured" style.width="{percent(game.round.lingered())}%"></div>
    if @band is some(band) {
      (from, to) = (percent(band.middle - leeway), percent(band.middle + leeway))
      <div
        class="band"
        class.current={band.is_current}
        style.left="{from}%"
        style.width="{to - from}%"
      >
        <span>{band.label}</span>
      </div>
    }
    <Mark cups={2} ticks={two_cup_mark(game.par)}/>
    <Mark cups={3} ticks={game.par}/>
  </div>
}

view Mark(cups: Int, ticks: Int) {
  <div class="mark" style.left="{percent(ticks)}%">
    <Cups earned={cups} shown={cups}/>
    <span class="mark-time">{time_text(ticks)}</span>
  </div>
}
