// How the page puts what the keeper sees and finds.
import ../rules/case { Jar }
import ../rules/inquiry { Finding, Subject }
import ../rules/luck { Hardship }
import ../rules/season { Season, hours_to_send }
import ../rules/sent_water { cups_to_send }
import ../rules/village { Family }
import ../rules/weather { Cover, Wind }

pub fn cups(count: Int) -> Text { count.with_noun("cup", "cups") }

pub table fog_hint(cover: Cover) -> Str {
  :thick  => "Thick. It seldom fails a net."
  :patchy => "Patchy. It often has dry gaps."
  :thin   => "Thin. It sometimes has dry gaps."
}

pub fn wind_hint(wind: Wind, family: Family) -> Str {
  match (wind, family.is_on_ridge()) {
    (:still, _) => "Still. Any tear is an old one."
    (:breeze, _) => "A breeze, which seldom tears a net."
    (:gale, false) => "A gale, though their net is sheltered."
    (:gale, true) => "A gale, and their net is on the ridge."
  }
}

pub data Errand { title: Literal, question: Literal }

pub table errand_to(subject: Subject) -> Errand {
  :gauge   => Errand { title: "Fog gauge", question: "Was it a dry night?" }
  :net     => Errand { title: "Net", question: "If it's torn, you mend it." }
  :path    => Errand { title: "Path", question: "Was any spilled?" }
  :cellar  => Errand { title: "Cellar", question: "An insult, if it's empty." }
  :kitchen => Errand { title: "Kitchen", question: "Is there a hardship?" }
}

pub table object_of(hardship: Hardship) -> Str {
  :fever   => "a fever"
  :guests  => "guests"
  :newborn => "a newborn"
  :goat    => "a sick goat"
  :thirst  => "thirst"
}

pub fn finding(found: Finding) -> Text {
  count = found.cups
  match (found.subject, count > 0) {
    (:gauge, true) => "A dry gap cost {cups(count)}."
    (:gauge, false) => "The fog came in full."
    (:net, true) => "Tear mended: {cups(count)} lost."
    (:net, false) => "The net is whole."
    (:path, true) => "{cups(count)} spilled."
    (:path, false) => "The path is dry."
    (:cellar, true) => "{cups(count)} hidden."
    (:cellar, false) => "Nothing is hidden."
    (:kitchen, _) => match found.hardship {
      some(hardship) => "{cups(count)} extra for {object_of(hardship)}."
      none => "There's no hardship."
    }
  }
}

// The line under a jar's shortfall, which is there once anything has been inspected.
pub fn reckoning(jar: Jar) -> Text? {
  if not jar.was_inspected() { return none }
  if jar.unexplained() == 0 { return "All {jar.accounted_for()} accounted for." }
  "{jar.accounted_for()} accounted for, {jar.unexplained()} unexplained."
}

// Why no short jar can be sent water just now.
pub fn obstacle_to_sending(season: Season) -> Text? {
  // The desk gives a reason just when the move would be refused.
  claim every family: Family {
    if season.jar(family).is_short() and not season.is_over {
      (result is none) == season.allows(:send_water(family))
    }
  }

  if season.jars().any(jar => jar.was_sent_water) { return "You've sent water today." }
  if season.hours < hours_to_send { return "No hours are left." }
  if season.tank.level < cups_to_send { return "The tank has under {cups(cups_to_send)}." }
  none
}

// Where a jar stands, in a word or two.
pub fn standing(jar: Jar) -> Text {
  match jar.verdict {
    some(:excuse) => "excused"
    some(:accuse) => "accused"
    none => if jar.is_short() { "{jar.shortfall()} short" } else { "full" }
  }
}
