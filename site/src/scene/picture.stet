// All that the canvas is told. While the season runs, that's only what the keeper knows.
import ../rules/case { Jar }
import ../rules/season { Season }
import ../rules/village { Family }
import ../rules/water { Cups }
import ../rules/weather { Sky }

pub data Picture {
  sky: Sky,
  jars: List<Jar>,
  tank_level: Cups,
  harvest_percent: Int,
  is_night: Bool = false,
}

pub fn of_morning(season: Season) -> Picture {
  Picture {
    sky: season.sky(),
    jars: season.jars(),
    tank_level: season.tank.level,
    harvest_percent: season.tank.harvest_percent(),
  }
}

// The night before this morning, when its jars had yet to be poured into the tank.
pub fn of_night(season: Season) -> Picture {
  poured = season.jars().sum(jar => jar.delivered + jar.paid)
  Picture { ..of_morning(season), tank_level: season.tank.level - poured, is_night: true }
}

// A tear shows only once the keeper has climbed up and found it.
pub fn Picture.shows_tear(self, family: Family) -> Bool {
  (@jars[Int(family)].found(:net) else 0) > 0
}
