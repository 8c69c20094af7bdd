import ./controls { Controls }
import ./game
import ./stage { Stage }
import ./words { caption_for }

view Page() {
  <main class="light">
    <header><h1>"Leave Last, " <em>"Arrive Together"</em></h1></header>
    <div class="studio">
      <Stage/>
      <Caption/>
    </div>
    <footer><Controls/></footer>
  </main>
}

view Caption() {
  live caption = caption_for(game.model, game.round.stage)

  <div class="caption" role="status">
    <h2>{@caption.headline}</h2>
    <p>{@caption.detail}</p>
  </div>
}
