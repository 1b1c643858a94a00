// What's being said at the tank this morning.
import ../rules/case { Jar }
import ../rules/season { Season }
import ../rules/village { Family }
import ../rules/weather { Wind }
import ./evidence { cups }
import ./people { plural_of }

pub fn of_morning(season: Season) -> List<Text> {
  var news = List<Text>()
  if season.day == 1 {
    news.push("The last keeper had favorites, and not everyone expects better of you.")
  }

  evening = season.last_evening
  if evening.missed > 0 {
    news.push("The tank ran dry last evening, and the beans went {cups(evening.missed)} short.")
  }

  if evening.returned > 0 {
    news.push("Someone left {cups(evening.returned)} by the tank in the dark.")
  }

  for family in Family.all {
    jar = season.jar(family)
    if jar.rumor is some(rumor) { news.push("The {plural_of(family)} {people.gossip(rumor)}.") }
    if season.earlier_jars(family).last() is some(before) and before.manner != jar.manner {
      news.push(change_of_heart(before, jar))
    }
  }

  if news.is_empty() { news.push("Nobody has much to say.") }
  news
}

fn change_of_heart(before: Jar, now: Jar) -> Text {
  is_warmer = Int(now.manner) > Int(before.manner)
  change = match now.manner {
    :open => "have thrown their door open"
    :civil => if is_warmer { "have opened their shutters" } else { "have shut their door" }
    :wary => if is_warmer { "have taken down their fence" } else { "have drawn their shutters" }
    :secretive => "have put up a fence"
  }

  "The {plural_of(now.family)} {change}."
}

pub table of_night(wind: Wind) -> Str {
  :still  => "The air is still. The fog creeps up from the sea, and you watch where it settles."
  :breeze => "A breeze brings the fog up from the sea, and you watch where it settles."
  :gale   => "A gale drives the fog up from the sea. All night you hear the nets straining."
}
