// The chronicle's first page: how the keeper is remembered, and where the water went.
import ../rules/chronicle { Chronicle }
import ../rules/judgment { Outcome }
import ../rules/rivals
import ../rules/sent_water { Reception }
import ../rules/tank { opening_level }
import ../scene/colors
import ../words/history

pub view Summary(chronicle: Chronicle, on.again) {
  epitaph = history.epitaph(chronicle.legacy())

  <article class="summary">
    <header>
      <p>"The rains have come. The chronicle calls you"</p>
      <h2 id="legacy" tabindex="-1">{epitaph.title}</h2>
      <p class="epitaph">{epitaph.text}</p>
    </header>
    <section>
      <h3>"Your {chronicle.shortfalls().size} judgments"</h3>
      <dl class="tally">
        for outcome in Outcome.all {
          <div class={outcome.name}>
            <dt>{history.title_of(outcome)}</dt><dd>{chronicle.count(outcome)}</dd>
          </div>
        }
      </dl>
    </section>
    if chronicle.books.sent > 0 { <SentWater chronicle={chronicle}/> }
    <Rivals chronicle={chronicle}/>
    <button class="again primary" on.click={on.again()}>"Keep another season"</button>
  </article>
}

view SentWater(chronicle: Chronicle) {
  <section class="receptions">
    <h3>"The water that you sent"</h3>
    <dl class="tally">
      for reception in Reception.all {
        <div class={reception.name}>
          <dt>{history.name_of(reception)}</dt><dd>{chronicle.count_received(reception)}</dd>
        </div>
      }
    </dl>
  </section>
}

view Rivals(chronicle: Chronicle) {
  live lenient = rivals.always(:excuse, chronicle.deal)
  live stern = rivals.always(:accuse, chronicle.deal)

  <section class="rivals">
    <h3>"Given the same twelve nights"</h3>
    <Standing name="You" chronicle={chronicle}/>
    <Standing name="Always excusing" chronicle={@lenient}/>
    <Standing name="Always accusing" chronicle={@stern}/>
    <small>"Trust is out of 100, and began at {chronicle.first_trust()}."</small>
  </section>
}

view Standing(name: Str, chronicle: Chronicle) {
  harvest = chronicle.tank.harvest_percent()

  <div class="rival">
    <b>{name}</b>
    <span class="gauge harvest" style.--share="{harvest}%">"Harvest {harvest}%"</span>
    <span class="gauge trust" style.--share="{chronicle.last_trust()}%">
      "Trust {chronicle.last_trust()}"
    </span>
  </div>
}

pub view WaterBooks(chronicle: Chronicle) {
  books = chronicle.books
  tank = chronicle.tank
  shares: List<(Literal, Int, Literal)> = [
    ("delivered", books.delivered, colors.water),
    ("used at home", books.used, colors.of_cause(:need)),
    ("spilled", books.spilled, colors.of_cause(:spilled)),
    ("still hidden", books.hidden, colors.of_cause(:hidden)),
  ]

  <section class="books paper light">
    <h2>
      "The nets collected {books.collected} cups"
      if books.sent > 0 { ", and you sent {books.sent}" }
    </h2>
    <div class="shares" aria-hidden="true">
      for (name, count, color) in shares key name {
        <i style.flex-grow={count} style.background-color={color}></i>
      }
    </div>
    <ul class="legend">
      for (name, count, color) in shares key name {
        <li><i style.background-color={color}></i>"{count} {name}"</li>
      }
    </ul>
    <p>{history.still_hidden(chronicle)}</p>
    <p class="tank-books">
      "The tank began with {opening_level} and received {tank.received}."
      if tank.sent > 0 { " You sent {tank.sent}." }
      " The beans drank {tank.drawn}, which left {tank.level}."
      if tank.missed > 0 { " They went without {tank.missed}." }
    </p>
  </section>
}
