// All that the canvas is told. While the season runs, that's only what the keeper knows.
import ../rules/case { Jar }
import ../rules/season { Season }
import ../rules/village { Family }
import ../rules/water { Cups }
import ../rules/weather { Sky }

pub data Picture { sky: Sky, jars: List<Jar>, tank_level: Cups, harvest_percent: Int }

pub fn of_morning(season: Season) -> Picture {
  Picture {
    sky: season.sky(),
    jars: season.jars(),
    tank_level: season.tank.level,
    harvest_percent: season.tank.harvest_percent(),
  }
}

// A tear shows only once the keeper has climbed up and found it.
pub fn Picture.shows_tear(self, family: Family) -> Bool {
  (@jars[Int(family)].found(:net) else 0) > 0
}
