// The screen on which the season is played.
import browser
import ../game
import ../rules/weather { season_length }
import ../scene/picture
import ../words/evidence
import ../words/news
import ./dialogs { Welcome }
import ./hearing { Hearing }
import ./stage { Stage }

pub view Morning() {
  live scene = if game.is_night {
    picture.of_night(game.season)
  } else {
    picture.of_morning(game.season)
  }

  // A night may end with no press. Unless the keeper has taken the focus somewhere else, it goes to
  // the desk then too, and the hillside stays in view.
  task meet_the_dawn {
    loop {
      await until game.is_night
      await until not game.is_night
      if document.active_element is some(it) and not it.matches("body, .onward") { continue }
      document.element("aside#desk").focus(prevent_scroll: true)
    }
  }

  <div class="spread">
    <div id="hillside" inert={not game.has_begun}>
      <Stage
        picture={@scene}
        can_pick
        attended={if game.has_begun { game.attended } else { none }}
        on.pick={game.attend(value)}
      />
    </div>
    <aside
      id="desk"
      class="desk paper light"
      class.night={game.is_night}
      tabindex="-1"
      aria-label="The keeper's desk"
    >
      if game.has_begun { <Desk/> } else { <Welcome/> }
    </aside>
    <News/>
  </div>
}

// On a small screen the hillside may have been scrolled away.
task watch_the_night {
  run while game.is_night

  Window.scroll_into_view("hillside")
}

// The button is about to be disabled, so the focus goes to the top of the next hearing.
fn go_on_and_move_focus() {
  game.go_on()
  if not game.is_night and not game.season.is_over { Window.focus("desk") }
}

view Desk() {
  if game.is_night {
    <Interlude title="Night falls" text={news.of_night(game.season.sky().wind)}/>
  } else if game.attended is some(family) {
    <Hearing key={family} jar={game.season.jar(family)}/>
  } else if game.season.jars().any(jar => jar.is_short()) {
    <Interlude
      title="Every short jar is judged"
      text={
        if evidence.obstacle_to_sending(game.season) is none {
          "You can still pick one on the hillside, and send that household water."
        } else {
          "There's nothing more to do this morning."
        }
      }
    />
  } else {
    <Interlude title="Every jar is full" text="There's nothing to judge this morning."/>
  }
  <Onward/>
}

view Interlude(title: Str, text: Str) {
  <div class="interlude">
    <h2>{title}</h2>
    <p>{text}</p>
  </div>
}

view News() {
  <section class="news" aria-live="polite">
    if game.has_begun and not game.is_night {
      <h2>"Heard at the tank"</h2>
      <ul>
        for line in news.of_morning(game.season) { <li>{line}</li> }
      </ul>
    }
  </section>
}

// This button keeps its own place, so that a double click can't land on the next jar's verdict.
view Onward() {
  <button
    id="onward"
    class="onward primary"
    data-move={if game.way_onward == :end_day { game.id_of(:end_day) }}
    disabled={game.way_onward == :await_verdict}
    on.click={go_on_and_move_focus()}
  >
    match game.way_onward {
      :skip_night => "Skip to dawn"
      :await_verdict => "{game.waiting.size.with_noun("jar", "jars")} to judge"
      :hear(_) => "Next short jar"
      :end_day => if game.season.day < season_length { "End the day" } else { "End the season" }
    }
  </button>
}
