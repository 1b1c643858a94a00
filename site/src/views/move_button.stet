// The button that plays each move of a hearing. It's styled by hearing.css.
import ../game
import ../rules/season { Move }

// A verdict is the end of a hearing, so the focus goes on from there.
fn play_and_move_focus(move: Move) {
  if game.play(move) and move is :judge(_, _) { Window.focus("onward") }
}

// A screen reader says the name in place of all that's in the button, so the hours and the terms
// are its description too.
pub view MoveButton(
  move: Move,
  name: Str,
  hours: Int? = none,
  terms: Str,
  children: view(),
  ...button,
) {
  <button
    aria-label={name}
    aria-describedby={if hours is none { "terms-{name}" } else { "hours-{name} terms-{name}" }}
    data-move={game.id_of(move)}
    disabled={not game.season.allows(move)}
    on.click={play_and_move_focus(move)}
    ...
  >
    <b>
      children()
      if hours is some(count) { <i>"{count} h"</i> }
    </b>
    if hours is some(count) {
      <span id="hours-{name}" class="sr-only">"{count.with_noun("hour", "hours")}."</span>
    }
    <small id="terms-{name}">{terms}</small>
  </button>
}
