import ./game
import ./scene/canvas { Hillside }
import ./scene/picture

view Page() {
  <main class="game">
    <header><h1>"Keeper of the Fog Nets"</h1></header>
    <div class="stage">
      <Hillside picture={picture.of_morning(game.season)} label="The hillside"/>
    </div>
  </main>
}
