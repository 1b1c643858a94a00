// One morning as it really was.
import ../rules/case { Case }
import ../rules/weather { Day }
import ../scene/colors
import ../words/history
import ../words/people

pub view Stories(day: Day, cases: List<Case>, stocked_cellars: List<Case>) {
  short = cases.filter(case => case.jar.is_short())

  <article class="stories">
    <h2>"Day {day}, as it really was"</h2>
    if short.is_empty() {
      <p>"Every jar was full, and nobody hid a drop that night."</p>
    }
    for case in short key case.jar.family { <Story case={case}/> }
    <p class="cellars">{history.cellars_at_dawn(stocked_cellars)}</p>
  </article>
}

view Story(case: Case) {
  outcome = case.outcome() else panic("a season ends with every short jar judged")

  <section class="story" style.border-color={colors.of_family(case.jar.family)}>
    <h3>"The {people.plural_of(case.jar.family)}, {case.jar.shortfall()} short"</h3>
    <span class="outcome {outcome.name}">{history.title_of(outcome)}</span>
    <Losses case={case}/>
    <p>"{history.candor(case)} {history.consequence(case, outcome)}"</p>
    if case.reception is some(reception) {
      <p class="reception">
        <span class="outcome {reception.name}">{history.name_of(reception)}</span>
        " {history.what_came_of(reception)}"
      </p>
    }
  </section>
}

view Losses(case: Case) {
  <ul class="legend">
    for cause in case.truth.delivery.causes() {
      <li><i style.background-color={colors.of_cause(cause)}></i>{history.loss(case, cause)}</li>
    }
  </ul>
}
