import icons { Icon }
import widgets/tooltips
import ./game
import ./presses
import ./rules/dealer { Dealer, Dice }
import ./rules/weather { season_length }
import ./views/dialogs { Handbook, NewSeason }
import ./views/ending { Ending }
import ./views/morning { Morning }

with Dealer = Dice {}

type Popup = handbook | new_season

var popup: Popup? = none

view Page() {
  <main class="game dark" on.mount={presses.watch()}>
    <Masthead/>
    if game.chronicle is some(chronicle) {
      <Ending chronicle={chronicle} on.again={@popup = :new_season}/>
    } else {
      <Morning/>
    }
    match @popup {
      some(:handbook) => <Handbook on.close={@popup = none}/>
      some(:new_season) => <NewSeason on.close={@popup = none}/>
      none => {}
    }
    <tooltips.Tooltips/>
  </main>
}

view Masthead() {
  <header class="masthead">
    <h1>"Keeper of the Fog Nets"</h1>
    <dl class="figures">
      <div><dt>"Day"</dt><dd>"{game.season.day} of {season_length}"</dd></div>
      <div><dt>"Beans need"</dt><dd>"{game.season.daily_draw} cups a day"</dd></div>
      <div><dt>"Harvest"</dt><dd>"{game.season.tank.harvest_percent()}%"</dd></div>
    </dl>
    <div class="tools">
      <button class="ghost" aria-label="Handbook" on.click={@popup = :handbook}>
        <Icon name={icons.book_open}/><span class="wide-only">"Handbook"</span>
      </button>
      <button
        class="ghost"
        aria-label="New season"
        disabled={not game.has_begun}
        on.click={@popup = :new_season}
      >
        <Icon name={icons.rotate_ccw}/><span class="wide-only">"New season"</span>
      </button>
    </div>
  </header>
}
