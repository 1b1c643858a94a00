// All that the canvas is told. While the season runs, that's only what the keeper knows.
import ../rules/case { Case, Jar }
import ../rules/chronicle { Chronicle }
import ../rules/delivery { Cause }
import ../rules/inquiry { Manner }
import ../rules/season { Season }
import ../rules/sent_water { cups_to_send }
import ../rules/village { Family }
import ../rules/water { Cups }
import ../rules/weather { Cover, Day, Sky }
import ../words/evidence

const brimful = 17

pub type Light = dawn | night | rain

pub data Loss { cause: Cause, cups: Cups }

// One household, from its net down to its jar.
pub data Plot {
  family: Family,
  manner: Manner,
  water: Cups,
  caption: Text,
  mark: Cups? = none,
  cover: Cover? = none,
  is_waiting: Bool = false,
  // Water that has been sent is drawn as a pitcher at the door.
  has_pitcher: Bool = false,
  // These two have only what has come to light.
  losses: List<Loss> = [],
  cellar: Cups = 0,
}

pub data Picture {
  sky: Sky,
  light: Light,
  plots: List<Plot>,
  tank_level: Cups,
  harvest_percent: Int,
}

pub fn Plot.shows(self, cause: Cause) -> Bool { @losses.any(loss => loss.cause == cause) }

pub fn of_morning(season: Season) -> Picture {
  Picture {
    sky: season.sky(),
    light: :dawn,
    plots: season.jars().map(jar => plot_of(jar)),
    tank_level: season.tank.level,
    harvest_percent: season.tank.harvest_percent(),
  }
}

// The night before this morning, when its jars had yet to be poured into the tank.
pub fn of_night(season: Season) -> Picture {
  poured = season.jars().sum(jar => jar.delivered + jar.paid)

  // Another tab may have got on with the morning.
  sent = cups_to_send * season.jars().count(jar => jar.was_sent_water)
  Picture { ..of_morning(season), light: :night, tank_level: season.tank.level + sent - poured }
}

// The rain fills every jar, and the cellars are laid open.
pub fn of_rains(chronicle: Chronicle) -> Picture {
  plots = chronicle.households.map(home => Plot {
    family: home.family,
    manner: inquiry.manner_of(home.family, home.trust()),
    water: brimful,
    caption: "{home.books.hidden} hidden",
    cellar: home.books.hidden,
  })

  Picture {
    sky: Sky { wind: :breeze, banks: [] },
    light: :rain,
    plots,
    tank_level: chronicle.tank.level,
    harvest_percent: chronicle.tank.harvest_percent(),
  }
}

// A morning from the chronicle, with every loss and every cellar showing.
pub fn of_truth(chronicle: Chronicle, day: Day) -> Picture {
  tank = chronicle.morning_tanks[day - 1]
  Picture {
    sky: chronicle.deal.nights[day - 1].sky,
    light: :dawn,
    plots: chronicle.morning(day).map(case => true_plot_of(case)),
    tank_level: tank.level,
    harvest_percent: tank.harvest_percent(),
  }
}

fn true_plot_of(case: Case) -> Plot {
  delivery = case.truth.delivery
  losses = delivery.causes().map(cause => Loss { cause, cups: delivery.lost_to(cause) })
  Plot { ..plot_of(case.jar), losses, cellar: case.truth.cellar }
}

fn plot_of(jar: Jar) -> Plot {
  // The canvas is told of each loss that an inspection found, and of no other.
  claim every loss: Loss { result.losses.has(loss) == was_found(jar, loss) }
  claim result.losses.sum(loss => loss.cups) == jar.accounted_for()
  claim result.cellar == 0 or jar.found(:cellar) == result.cellar

  traced = Cause.all.map(cause => Loss { cause, cups: jar.traced_to(cause) })
  prove traced.filter(loss => loss.cups > 0).sum(loss => loss.cups) == traced.sum(loss => loss.cups)
  Plot {
    family: jar.family,
    manner: jar.manner,
    water: jar.delivered,
    caption: evidence.standing(jar),
    mark: jar.mark,
    cover: jar.cover,
    is_waiting: jar.awaits_verdict(),
    has_pitcher: jar.was_sent_water,
    losses: traced.filter(loss => loss.cups > 0),
    // An accusation empties a cellar that has been searched.
    cellar: if jar.verdict == :accuse { 0 } else { jar.found(:cellar) else 0 },
  }
}

spec fn was_found(jar: Jar, loss: Loss) -> Bool {
  loss.cups > 0 and match loss.cause {
    :dry => jar.found(:gauge) == loss.cups
    :torn => jar.found(:net) == loss.cups
    :spilled => jar.found(:path) == loss.cups
    :need => jar.found(:kitchen) == loss.cups
    :hidden => jar.found(:cellar) == jar.most_from_before + loss.cups
  }
}
