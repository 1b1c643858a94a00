// How each household's view of the keeper rose and fell, with a dot for each verdict on it.
import ../rules/case { Case }
import ../rules/chronicle { Chronicle }
import ../rules/judgment { Outcome }
import ../rules/motive { broken_trust, full_trust }
import ../rules/village { Family }
import ../rules/weather { Day, season_length }
import ../scene/colors
import ../words/history
import ../words/people

const day_width = 14
const chart_width = day_width * season_length
const axis_height = 13

pub view TrustCharts(chronicle: Chronicle) {
  <section class="paper light">
    <h2>"What they thought of you"</h2>
    <p class="key">
      "In the green band a household hides nothing. In the middle it hides water when it's in need, and in the red it hides water whenever it can. The days are along the bottom, and each line ends at the rains. Each dot is one of your verdicts."
    </p>
    <DotKey/>
    <div class="charts">
      for family in Family.all {
        <TrustChart
          family={family}
          trusts={chronicle.trust_history(family)}
          cases={chronicle.cases_of(family)}
        />
      }
    </div>
  </section>
}

view DotKey() {
  <ul class="legend dots" aria-label="The colors of the dots">
    for color in Set.of(Outcome.all.map(outcome => colors.of_outcome(outcome))) {
      outcomes = Outcome.all.filter(outcome => colors.of_outcome(outcome) == color)
      <li>
        <svg viewBox="0 0 10 10" aria-hidden="true"><circle cx="5" cy="5" r="5" fill={color}/></svg>
        {outcomes.map(outcome => history.title_of(outcome)).join(", ")}
      </li>
    }
  </ul>
}

view TrustChart(family: Family, trusts: List<Int>, cases: List<Case>) {
  <figure>
    <figcaption>
      <b>{people.plural_of(family)}</b> <span>"{trusts[0]} → {trusts[season_length]}"</span>
    </figcaption>
    <svg
      viewBox="0 0 {chart_width} {100 + axis_height}"
      role="img"
      aria-label="Trust by day: {trusts.map(trust => "{trust}").join(", ")}"
    >
      <rect width={chart_width} height="100" fill="#fffaf0"/>
      <rect width={chart_width} height={100 - full_trust} fill="#dcebcf"/>
      <rect y={100 - broken_trust} width={chart_width} height={broken_trust} fill="#f4d9cd"/>
      for day in 1..=season_length {
        <line x1={x_of(day)} x2={x_of(day)} y2="103"/>
        <text x={x_of(day)} y={100 + axis_height}>"{day}"</text>
      }
      <polyline points={points_of(trusts)} stroke={colors.of_family(family)}/>
      for case in cases key case.jar.day {
        outcome = case.outcome() else continue
        <circle
          class={outcome.name}
          cx={x_of(case.jar.day)}
          cy={100 - case.truth.trust}
          r="4"
          fill={colors.of_outcome(outcome)}
          data-tip="Day {case.jar.day}: {history.title_of(outcome)}"
        />
      }
    </svg>
  </figure>
}

fn x_of(day: Day) -> Int { (day - 1) * day_width }

fn points_of(trusts: [Int]) -> Text {
  List.filled_by(trusts.size, index => "{index * day_width},{100 - trusts[index]}").join(" ")
}
