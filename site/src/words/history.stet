// The chronicler's words.
import ../rules/case { Case }
import ../rules/chronicle { Chronicle, Legacy }
import ../rules/delivery { Cause }
import ../rules/inquiry
import ../rules/judgment { Outcome }
import ../rules/sent_water { Reception, cups_to_send }
import ./evidence { cups, object_of }
import ./people { plural_of }

pub data Epitaph { title: Literal, text: Literal }

pub table epitaph(legacy: Legacy) -> Epitaph {
  :beloved   => Epitaph { title: "The Beloved Keeper", text: "Not one bean went thirsty, and the village trusted you with its troubles. There will be children named after you." }
  :respected => Epitaph { title: "The Steady Keeper", text: "The beans came through, and on the whole people thought you fair. You'll be asked to keep the tank again." }
  :feared    => Epitaph { title: "The Hard Keeper", text: "The beans came through, but the village did not love you for it. People lower their voices as you pass." }
  :kindly    => Epitaph { title: "The Gentle Keeper", text: "People thought well of you, and say so over thin soup. Too much water never reached the tank." }
  :forgotten => Epitaph { title: "The Doubted Keeper", text: "The terraces browned, and the village never made up its mind about you. Someone else will hold the chalk next year." }
  :cursed    => Epitaph { title: "The Keeper of the Dry Year", text: "The terraces browned while the village turned its back on you. For years, a short measure will be called by your name." }
}

pub table title_of(outcome: Outcome) -> Str {
  :believed => "Rightly excused"
  :merciful => "Spared in need"
  :fooled   => "Fooled you"
  :pardoned => "Knowingly pardoned"
  :caught   => "Rightly accused"
  :harsh    => "Punished in need"
  :wronged  => "Wrongly accused"
}

pub table name_of(reception: Reception) -> Str {
  :eased     => "Eased a need"
  :hoarder   => "Helped a hoarder"
  :sent_back => "Sent back"
  :cellared  => "Went to the cellar"
}

// Where the keeper's water went, and how the household and those next door took it.
pub fn what_came_of(reception: Reception) -> Text {
  sequel = match reception {
    :eased => "They needed them, and used them. They were deeply grateful, and the neighbors thought better of you."
    :hoarder => "They needed them, and used them, though they had plenty in the cellar. They were a little grateful, but the neighbors resented it."
    :sent_back => "They had no need of them, and left them by the tank in the dark. They thought no more or less of you, but the neighbors thought it careless."
    :cellared => "They had no need of them, and hid them in the cellar. They thought no more or less of you, but the neighbors knew, and resented it."
  }

  "You sent {cups(cups_to_send)}. {sequel}"
}

pub table label_of(cause: Cause) -> Str {
  :dry     => "dry gap"
  :torn    => "torn net"
  :spilled => "spilled"
  :need    => "needed"
  :hidden  => "hidden"
}

pub fn loss(case: Case, cause: Cause) -> Text {
  count = case.truth.delivery.lost_to(cause)
  match cause {
    :dry | :torn => "{count} to a {label_of(cause)}"
    :spilled | :hidden => "{count} {label_of(cause)}"
    :need => {
      hardship = case.truth.hardship else panic("only a hardship makes a household drink more")
      "{count} for {object_of(hardship)}"
    }
  }
}

// The register's line on a jar. Without the older water, a true accusation would look like a slip.
pub fn what_it_was(case: Case, outcome: Outcome) -> Text {
  losses = case.truth.delivery.causes().map(cause => loss(case, cause)).join(", ")
  if not is_for_old_water(case, outcome) { return losses }
  "{losses}; {case.truth.cellar} in the cellar from before"
}

fn is_for_old_water(case: Case, outcome: Outcome) -> Bool {
  outcome is :caught | :harsh and case.truth.delivery.books.hidden == 0
}

pub fn cellars_at_dawn(stocked: [Case]) -> Text {
  if stocked.is_empty() { return "Every cellar was empty at dawn." }
  cellars = stocked.map(case => "the {plural_of(case.jar.family)}' {cups(case.truth.cellar)}")
  "In the cellars at dawn: {listed(cellars)}."
}

// What lay in each cellar when the rains came.
pub fn still_hidden(chronicle: Chronicle) -> Text {
  (first, others) = (chronicle.households[0], chronicle.households[1..])
  opening = "The {plural_of(first.family)} still hide {cups(first.books.hidden)}"
  "{listed([opening] + others.map(home => "the {plural_of(home.family)} {home.books.hidden}"))}."
}

// "a", "a and b", or "a, b and c".
fn listed(items: [Text]) -> Text {
  if items.size < 2 { return items.join("") }
  "{items[..items.size - 1].join(", ")} and {items[items.size - 1]}"
}

// How what the household said compares with what happened.
pub fn candor(case: Case) -> Str {
  match case.jar.account {
    none => "You didn't ask."
    some(:refuses) => "They wouldn't say."
    some(:confesses) => "They owned up."
    some(account) if not inquiry.is_true(account, case.truth) => "They lied to you."
    some(_) if case.truth.delivery.books.hidden > 0 => "They told you half the truth."
    some(_) => "They told you the truth."
  }
}

// What the verdict made of the shortfall.
pub fn consequence(case: Case, outcome: Outcome) -> Text {
  aftermath = match outcome {
    :believed => "They were glad to be believed."
    :merciful => "They were grateful, though the neighbors muttered."
    :fooled => "The neighbors knew, and thought less of you."
    :pardoned => "You saw the water and let them keep it, and the neighbors resented that."
    :caught => "Even they admitted that it was fair."
    :harsh => "They were in need, and it rankled."
    :wronged => "They paid with their drinking water, and the neighbors saw."
  }

  if is_for_old_water(case, outcome) {
    "What they'd hidden was from an earlier night. {aftermath}"
  } else {
    aftermath
  }
}
