// The screen on which the season is played.
import ../game
import ../scene/picture
import ./hearing { Hearing }
import ./stage { Stage }

pub view Morning() {
  <div class="spread">
    <div class="scene">
      <Stage
        picture={picture.of_morning(game.season)}
        attended={game.attended}
        on.pick={game.attend(value)}
      />
    </div>
    <aside class="paper light" id="desk" tabindex="-1" aria-label="The keeper's desk">
      if game.attended is some(family) {
        <Hearing key={family} jar={game.season.jar(family)}/>
      } else {
        <div class="interlude">
          <h2>"Every jar is full"</h2>
          <p>"There's nothing to judge this morning."</p>
        </div>
      }
      <Onward/>
    </aside>
  </div>
}

// This button keeps its own place, so that a double click can't land on the next jar's verdict.
view Onward() {
  live is_judging = game.attended is some(family) and game.waiting.has(family)

  <button
    class="onward primary"
    disabled={@is_judging}
    autofocus={not @is_judging}
    on.click={game.go_on()}
  >
    if @is_judging {
      "{game.waiting.size.with_noun("jar", "jars")} to judge"
    } else if game.waiting.is_empty() {
      "End the day"
    } else {
      "Next short jar"
    }
  </button>
}
