// The keeper's notes on an earlier jar. They have only what the keeper was told that morning.
import ../rules/case { Jar }
import ../rules/inquiry { Account, Finding }
import ./evidence { cups, object_of }

pub fn summary_of(jar: Jar) -> Text {
  "Day {jar.day}: {jar.delivered} of {jar.mark}, {evidence.standing(jar)}"
}

// The summary and the notes in one line.
pub fn tip_for(jar: Jar) -> Text {
  lines = of_jar(jar)
  if lines.is_empty() { summary_of(jar) } else { "{summary_of(jar)}. {lines.join(" ")}" }
}

pub fn of_jar(jar: Jar) -> List<Text> {
  var notes = List<Text>()
  if jar.account is some(account) { notes.push(said(account)) }
  for finding in jar.findings { notes.push(found(finding)) }
  if jar.paid > 0 { notes.push("You took {cups(jar.paid)}.") }
  if jar.was_sent_water { notes.push("You sent water.") }
  if jar.was_inspected() { notes.push(left(jar.unexplained())) }
  notes
}

table left(unexplained: Int) -> Text {
  0    => "Every cup was accounted for."
  1    => "1 cup was unexplained."
  else => "{unexplained} cups were unexplained."
}

fn said(account: Account) -> Text {
  match account {
    :blames(:dry) => "They blamed a dry night."
    :blames(:torn) => "They blamed a torn net."
    :blames(:spilled) => "They blamed a spill."
    :pleads(hardship) => "They said they'd needed more for {object_of(hardship)}."
    :confesses => "They owned up to hiding water."
    :refuses => "They wouldn't say what happened."
  }
}

fn found(finding: Finding) -> Text {
  amount = cups(finding.cups)
  match (finding.subject, finding.cups > 0) {
    (:gauge, true) => "A dry gap cost {amount}."
    (:gauge, false) => "The fog came in full."
    (:net, true) => "A tear lost {amount}, and you mended it."
    (:net, false) => "The net was whole."
    (:path, true) => "A spill lost {amount}."
    (:path, false) => "The path was dry."
    (:cellar, true) => "The cellar held {amount}."
    (:cellar, false) => "The cellar was empty."
    (:kitchen, _) => match finding.hardship {
      some(hardship) => "The kitchen showed {amount} extra for {object_of(hardship)}."
      none => "The kitchen showed no hardship."
    }
  }
}
