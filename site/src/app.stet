import widgets/tooltips
import ./game
import ./rules/weather { season_length }
import ./views/morning { Morning }

view Page() {
  <main class="game dark">
    <header class="masthead">
      <h1>"Keeper of the Fog Nets"</h1>
      <dl class="figures">
        <div><dt>"Day"</dt><dd>"{game.season.day} of {season_length}"</dd></div>
        <div><dt>"Beans need"</dt><dd>"{game.season.daily_draw} cups a day"</dd></div>
        <div><dt>"Harvest"</dt><dd>"{game.season.tank.harvest_percent()}%"</dd></div>
      </dl>
    </header>
    <Morning/>
    <tooltips.Tooltips/>
  </main>
}
