// Other keepers, who are given the same nights so that the chronicle can say what might have been.
import ./chronicle { Chronicle }
import ./judgment { Verdict }
import ./luck { Deal }
import ./season { Season }
import ./village { Family }

// The season of a keeper who asks nothing, and gives every short jar the same verdict.
pub fn always(verdict: Verdict, deal: Deal) -> Chronicle {
  var season = Season(deal)
  loop {
    if Chronicle.of(season) is some(chronicle) { return chronicle }
    for family in Family.all { _ = season.play(:judge(family, verdict)) }
    _ = season.play(:end_day)
  }
}
