// The keeper's page on one household: the evidence, the inquiries and the verdict.
import icons { Icon }
import ../game
import ../rules/case { Jar }
import ../rules/inquiry { Subject }
import ../rules/season { Move, hours_in_a_morning, hours_to_ask, hours_to_inspect, hours_to_send }
import ../rules/sent_water { cups_to_send }
import ../scene/colors
import ../words/evidence { cups }
import ../words/notes
import ../words/people

pub view Hearing(jar: Jar) {
  speaker = people.speaker_of(jar.family)

  <article class="hearing">
    <header style.border-color={colors.of_family(jar.family)}>
      <h2>"The {people.plural_of(jar.family)}"</h2>
      <span class="manner {jar.manner.name}">"seem {jar.manner.name}"</span>
      <p>"{speaker.name} {speaker.sketch}."</p>
    </header>
    <p class="measure">
      <strong>
        if jar.is_short() { "{cups(jar.shortfall())} short" } else { "A full jar" }
      </strong>
      <span>"{jar.delivered} brought, {jar.mark} expected"</span>
    </p>
    // This is there while it's empty, so that a screen reader hears the first line too.
    <div class="reckoning" aria-live="polite" aria-atomic="true">
      if evidence.reckoning(jar) is some(line) { <p>{line}</p> }
    </div>
    <Clues jar={jar}/>
    if jar.is_short() {
      <Inquiries jar={jar}/>
      <Ruling jar={jar}/>
    } else {
      <p class="nothing-due">"A full jar needs no verdict, and can't be sent water."</p>
    }
  </article>
}

// A small jar for each earlier morning, in which a tear or a habit of hiding shows as a pattern.
// They're all one button, so that they don't lengthen the keyboard's way to the verdict. It opens
// the notes, since a finger gets no tooltip.
view Record(jars: List<Jar>) {
  var is_open = false

  <dd>
    <button
      class="record plain"
      aria-label="Earlier jars"
      aria-expanded={@is_open}
      data-tip={if @is_open { none } else { jars.map(jar => tip_for(jar)).join("\n") }}
      on.click={@is_open = not @is_open}
    >
      for jar in jars key jar.day {
        <span class="jar" data-tip={if @is_open { none } else { tip_for(jar) }}>
          <span class.excused={jar.verdict == :excuse} class.accused={jar.verdict == :accuse}>
            <i style.height="{jar.delivered * 100 / jar.mark}%"></i>
          </span>
        </span>
      }
      <span class="opener" data-tip={if @is_open { none } else { "Read your notes" }}>
        <Icon name={icons.chevron_down}/>
      </span>
    </button>
  </dd>
  if @is_open {
    <dd class="notes">
      for jar in jars key jar.day {
        <p><b>"{summary_of(jar)}."</b> " {notes.of_jar(jar).join(" ")}"</p>
      }
    </dd>
  }
}

fn summary_of(jar: Jar) -> Text {
  "Day {jar.day}: {jar.delivered} of {jar.mark}, {evidence.standing(jar)}"
}

fn tip_for(jar: Jar) -> Text {
  lines = notes.of_jar(jar)
  if lines.is_empty() { summary_of(jar) } else { "{summary_of(jar)}. {lines.join(" ")}" }
}

view Clues(jar: Jar) {
  earlier = game.season.earlier_jars(jar.family)

  <dl class="clues">
    <dt>"Fog"</dt>
    <dd>{evidence.fog_hint(jar.cover)}</dd>
    <dt>"Wind"</dt>
    <dd>{evidence.wind_hint(game.season.sky().wind, jar.family)}</dd>
    <dt>"Talk"</dt>
    <dd>
      if jar.rumor is some(rumor) {
        <b>"They {people.gossip(rumor)}."</b>
      } else {
        "You've heard nothing."
      }
    </dd>
    <dt>"Before"</dt>
    if earlier.is_empty() { <dd>"This is their first jar."</dd> } else { <Record jars={earlier}/> }
  </dl>
}

// A verdict is the end of a hearing, so the focus goes on from there.
fn play_and_move_focus(move: Move) {
  if game.play(move) and move is :judge(_, _) { Window.focus("onward") }
}

// A screen reader says the name in place of all that's in the button, so the hours and the terms
// are its description too.
view MoveButton(
  move: Move,
  name: Str,
  hours: Int? = none,
  terms: Str,
  children: view(),
  ...button,
) {
  <button
    aria-label={name}
    aria-describedby={if hours is none { "terms-{name}" } else { "hours-{name} terms-{name}" }}
    data-move={game.id_of(move)}
    disabled={not game.season.allows(move)}
    on.click={play_and_move_focus(move)}
    ...
  >
    <b>
      children()
      if hours is some(count) { <i>"{count} h"</i> }
    </b>
    if hours is some(count) {
      <span id="hours-{name}" class="sr-only">"{count.with_noun("hour", "hours")}."</span>
    }
    <small id="terms-{name}">{terms}</small>
  </button>
}

view Inquiries(jar: Jar) {
  <section class="inquiries" aria-live="polite">
    <h3>"Ask or inspect" <Hours left={game.season.hours}/></h3>
    if jar.account is some(account) {
      <blockquote class="account">"“{people.answer(account)}”"</blockquote>
    } else {
      <MoveButton
        class="errand ask"
        move={:ask(jar.family)}
        name="Ask what happened"
        hours={hours_to_ask}
        terms="People like to be heard, but they can lie."
      >
        <Icon name={icons.message_circle}/>"Ask what happened"
      </MoveButton>
    }
    for subject in Subject.all { <Inspection jar={jar} subject={subject}/> }
    <Sending jar={jar}/>
  </section>
}

view Hours(left: Int) {
  <span class="hours">
    for hour in 0..hours_in_a_morning { <i class.spent={hour >= left}></i> }
    <span>"{left.with_noun("hour", "hours")} left"</span>
  </span>
}

view Inspection(jar: Jar, subject: Subject) {
  errand = evidence.errand_to(subject)

  if jar.finding_on(subject) is some(found) {
    <p class="errand finding" class.telling={found.cups > 0 or found.hardship is not none}>
      <b><SubjectIcon subject={subject}/>{errand.title}</b>
      <small>{evidence.finding(found)}</small>
    </p>
  } else {
    <MoveButton
      class="errand"
      move={:inspect(jar.family, subject)}
      name="Inspect the {subject.name}"
      hours={hours_to_inspect}
      terms={errand.question}
    >
      <SubjectIcon subject={subject}/>{errand.title}
    </MoveButton>
  }
}

view SubjectIcon(subject: Subject) {
  match subject {
    :gauge => <Icon name={icons.cloud_fog}/>
    :net => <Icon name={icons.grid_3x3}/>
    :path => <Icon name={icons.footprints}/>
    :cellar => <Icon name={icons.key_round}/>
    :kitchen => <Icon name={icons.cooking_pot}/>
  }
}

view Sending(jar: Jar) {
  if jar.was_sent_water {
    <p class="errand sent">
      <b><Icon name={icons.glass_water}/>"Water sent"</b>
      <small>"They'll have it at dusk."</small>
    </p>
  } else {
    <MoveButton
      class="errand send"
      move={:send_water(jar.family)}
      name="Send water"
      hours={hours_to_send}
      terms={evidence.obstacle_to_sending(game.season) else "{cups(cups_to_send)} from the tank."}
    >
      <Icon name={icons.glass_water}/>"Send water"
    </MoveButton>
  }
}

view Ruling(jar: Jar) {
  <section class="ruling" aria-live="polite">
    if jar.verdict is some(verdict) {
      <p class="reply">
        <b>
          if verdict == :excuse {
            "You excused them."
          } else {
            "You accused them, and took {cups(jar.paid)}."
          }
        </b>
        <span>"“{people.reply(verdict, jar.manner)}”"</span>
      </p>
    } else {
      <MoveButton
        class="excuse"
        move={:judge(jar.family, :excuse)}
        name="Excuse"
        terms="Let it pass"
      >
        "Excuse"
      </MoveButton>
      <MoveButton
        class="accuse"
        move={:judge(jar.family, :accuse)}
        name="Accuse"
        terms={
          if jar.has_proof() {
            "Seize the {cups(jar.demand())}"
          } else {
            "Fine them {cups(jar.demand())}"
          }
        }
      >
        "Accuse"
      </MoveButton>
    }
  </section>
}
