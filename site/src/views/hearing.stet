// The keeper's page on one household: the evidence, the inquiries and the verdict.
import icons { Icon }
import ../game
import ../rules/case { Jar }
import ../rules/inquiry { Subject }
import ../rules/season { hours_in_a_morning, hours_to_ask, hours_to_inspect, hours_to_send }
import ../rules/sent_water { cups_to_send }
import ../scene/colors
import ../words/evidence { cups }
import ../words/people
import ./move_button { MoveButton }
import ./record { Record }

pub view Hearing(jar: Jar) {
  speaker = people.speaker_of(jar.family)

  <article class="hearing">
    <header style.border-color={colors.of_family(jar.family)}>
      <h2>"The {people.plural_of(jar.family)}"</h2>
      <span class="manner {jar.manner.name}">"seem {jar.manner.name}"</span>
      <p>"{speaker.name} {speaker.sketch}."</p>
    </header>
    <p class="measure">
      <strong>
        if jar.is_short() { "{cups(jar.shortfall())} short" } else { "A full jar" }
      </strong>
      <span>"{jar.delivered} brought, {jar.mark} expected"</span>
    </p>
    // This is there while it's empty, so that a screen reader hears the first line too.
    <div class="reckoning" aria-live="polite" aria-atomic="true">
      if evidence.reckoning(jar) is some(line) { <p>{line}</p> }
    </div>
    <Clues jar={jar}/>
    if jar.is_short() {
      <Inquiries jar={jar}/>
      <Ruling jar={jar}/>
    } else {
      <p class="nothing-due">"A full jar needs no verdict, and can't be sent water."</p>
    }
  </article>
}

view Clues(jar: Jar) {
  earlier = game.season.earlier_jars(jar.family)

  <dl class="clues">
    <dt>"Fog"</dt>
    <dd>{evidence.fog_hint(jar.cover)}</dd>
    <dt>"Wind"</dt>
    <dd>{evidence.wind_hint(game.season.sky().wind, jar.family)}</dd>
    <dt>"Talk"</dt>
    <dd>
      if jar.rumor is some(rumor) {
        <b>"They {people.gossip(rumor)}."</b>
      } else {
        "You've heard nothing."
      }
    </dd>
    <dt>"Before"</dt>
    if earlier.is_empty() { <dd>"This is their first jar."</dd> } else { <Record jars={earlier}/> }
  </dl>
}

view Inquiries(jar: Jar) {
  <section class="inquiries" aria-live="polite">
    <h3>"Ask or inspect" <Hours left={game.season.hours}/></h3>
    if jar.account is some(account) {
      <blockquote class="account">"“{people.answer(account)}”"</blockquote>
    } else {
      <MoveButton
        class="errand ask"
        move={:ask(jar.family)}
        name="Ask what happened"
        hours={hours_to_ask}
        terms="People like to be heard, but they can lie."
      >
        <Icon name={icons.message_circle}/>"Ask what happened"
      </MoveButton>
    }
    for subject in Subject.all { <Inspection jar={jar} subject={subject}/> }
    <Sending jar={jar}/>
  </section>
}

view Hours(left: Int) {
  <span class="hours">
    for hour in 0..hours_in_a_morning { <i class.spent={hour >= left}></i> }
    <span>"{left.with_noun("hour", "hours")} left"</span>
  </span>
}

view Inspection(jar: Jar, subject: Subject) {
  errand = evidence.errand_to(subject)

  if jar.finding_on(subject) is some(found) {
    <p class="errand finding" class.telling={found.cups > 0 or found.hardship is not none}>
      <b><SubjectIcon subject={subject}/>{errand.title}</b>
      <small>{evidence.finding(found)}</small>
    </p>
  } else {
    <MoveButton
      class="errand"
      move={:inspect(jar.family, subject)}
      name="Inspect the {subject.name}"
      hours={hours_to_inspect}
      terms={errand.question}
    >
      <SubjectIcon subject={subject}/>{errand.title}
    </MoveButton>
  }
}

view SubjectIcon(subject: Subject) {
  match subject {
    :gauge => <Icon name={icons.cloud_fog}/>
    :net => <Icon name={icons.grid_3x3}/>
    :path => <Icon name={icons.footprints}/>
    :cellar => <Icon name={icons.key_round}/>
    :kitchen => <Icon name={icons.cooking_pot}/>
  }
}

view Sending(jar: Jar) {
  if jar.was_sent_water {
    <p class="errand sent">
      <b><Icon name={icons.glass_water}/>"Water sent"</b>
      <small>"They'll have it at dusk."</small>
    </p>
  } else {
    <MoveButton
      class="errand send"
      move={:send_water(jar.family)}
      name="Send water"
      hours={hours_to_send}
      terms={evidence.obstacle_to_sending(game.season) else "{cups(cups_to_send)} from the tank."}
    >
      <Icon name={icons.glass_water}/>"Send water"
    </MoveButton>
  }
}

view Ruling(jar: Jar) {
  <section class="ruling" aria-live="polite">
    if jar.verdict is some(verdict) {
      <p class="reply">
        <b>
          if verdict == :excuse {
            "You excused them."
          } else {
            "You accused them, and took {cups(jar.paid)}."
          }
        </b>
        <span>"“{people.reply(verdict, jar.manner)}”"</span>
      </p>
    } else {
      <MoveButton
        class="excuse"
        move={:judge(jar.family, :excuse)}
        name="Excuse"
        terms="Let it pass"
      >
        "Excuse"
      </MoveButton>
      <MoveButton
        class="accuse"
        move={:judge(jar.family, :accuse)}
        name="Accuse"
        terms={
          if jar.has_proof() {
            "Seize the {cups(jar.demand())}"
          } else {
            "Fine them {cups(jar.demand())}"
          }
        }
      >
        "Accuse"
      </MoveButton>
    }
  </section>
}
