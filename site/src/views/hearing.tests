import test_tabs { BrowserTab, css }
import ../helpers { excusing_until, judge_all, open_diary, open_village_seven, text_of }
import ../rules/diary { Diary, VillageNumber }
import ../scene/painter { pitchers, read_jar }

with test_tabs

fn findings(tab: BrowserTab) -> Text { text_of(tab, ".finding b, .finding small") }

test "asking and inspecting use up the morning's hours, across households" {
  tab = open_village_seven()
  tab.click("Rojas: 10 short")
  tab.click("Ask what happened")
  expect text_of(tab, ".account") == "“Our net is torn. The fog blows straight through the hole.”"
  tab.click("Inspect the net")
  expect text_of(tab, ".finding small") == "Tear mended: 6 cups lost."
    and tab.is_visible("2 hours left")

  expect tab.count(css(".hours .spent")) == 3
  tab.click("Choque: 8 short")
  expect tab.count(css(".finding, .account")) == 0
  tab.click("Inspect the gauge")
  expect text_of(tab, ".finding small") == "A dry gap cost 4 cups."
  expect tab.is_disabled("Ask what happened") and tab.is_disabled("Inspect the cellar")
  expect tab.is_enabled("Excuse") and tab.is_enabled("Accuse")
}

test "an inspection tells of the one thing inspected" {
  tab = open_village_seven()
  tab.click("Inspect the path")
  expect text_of(tab, ".finding small") == "The path is dry."
  tab.click("Inspect the cellar")
  expect text_of(tab, ".finding small") == "The path is dry. | 3 cups hidden."
}

test "an accusation takes a fine, or whatever a search has found" {
  tab = open_village_seven()
  tab.click("Choque: 8 short")
  expect text_of(tab, ".accuse small") == "Fine them 3 cups"
  tab.click("Inspect the cellar")
  expect text_of(tab, ".accuse small") == "Seize the 2 cups"
  tab.click("Accuse")
  expect text_of(tab, ".reply b") == "You accused them, and took 2 cups."
  expect text_of(tab, ".tank-label span") == "71 cups" and tab.is_visible("Choque: accused")
  expect tab.is_disabled("Ask what happened") and not tab.is_visible("Excuse")
}

test "a full jar can be looked at, but not judged" {
  tab = open_village_seven()
  tab.click("Mamani: full")
  expect text_of(tab, ".measure > *") == "A full jar | 13 brought, 13 expected"
  expect not tab.is_visible("Accuse")
  tab.click("Next short jar")
  expect text_of(tab, ".hearing h2") == "The Quispes"
}

// Between them, the three short jars have each thing but a hardship both there and not there.
test "each inspection of the first morning reads as what happened, under its own heading" {
  set_time_limit(120s)
  tab = open_village_seven()
  inspections = [
    ("Quispe: 3 short", "gauge", "Fog gauge | The fog came in full.", false),
    ("Quispe: 3 short", "net", "Net | The net is whole.", false),
    ("Quispe: 3 short", "path", "Path | The path is dry.", false),
    ("Quispe: 3 short", "cellar", "Cellar | 3 cups hidden.", true),
    ("Rojas: 10 short", "net", "Net | Tear mended: 6 cups lost.", true),
    ("Rojas: 10 short", "path", "Path | 4 cups spilled.", true),
    ("Rojas: 10 short", "cellar", "Cellar | Nothing is hidden.", false),
    ("Choque: 8 short", "gauge", "Fog gauge | A dry gap cost 4 cups.", true),
    ("Choque: 8 short", "kitchen", "Kitchen | There's no hardship.", false),
  ]

  for (plot, subject, words, is_telling) in inspections {
    tab.store(:local, "season", `{"village":7,"moves":[]}`)
    tab.click(plot)
    tab.click("Inspect the {subject}")
    expect findings(tab) == words
    expect (tab.count(css(".finding.telling")) == 1) == is_telling
  }
}

test "the kitchen names the hardship, and its cups are drawn into the jar" {
  tab = open_diary(excusing_until(2, Diary { village: 7 }))
  tab.click("Varela: 9 short")
  tab.click("Inspect the kitchen")
  expect findings(tab) == "Kitchen | 3 cups extra for a fever." and tab.is_visible("3 hours left")
  expect read_jar(tab, :varela) == "nnn............"
}

test "the kitchen shows a hardship that there was no water to spare for" {
  tab = open_diary(excusing_until(3, Diary { village: 119 }))
  tab.click(css(".plot", showing: "Choque"))
  tab.click("Inspect the kitchen")
  expect text_of(tab, ".finding.telling small") == "0 cups extra for a sick goat."
}

// The Quispes hid 3, 3, 5, 2 and 3 cups on the first five nights, and none since. Last night a tear
// cost them 2, and the story that they had ready in case they'd hidden any was a spill.
test "late in the season, an answer and two inspections still tell the truth" {
  tab = open_diary(excusing_until(11, Diary { village: 7 }))
  tab.click("Quispe: 2 short")
  tab.click("Ask what happened")
  tab.click("Inspect the cellar")
  tab.click("Inspect the net")
  expect text_of(tab, ".account") == "“Our net is torn. The fog blows straight through the hole.”"
  expect findings(tab) == "Net | Tear mended: 2 cups lost. | Cellar | 16 cups hidden."
}

test "water leaves the tank at once, and the desk says why nobody else can have any" {
  tab = open_diary(excusing_until(2, Diary { village: 7 }))
  tab.click("Varela: 9 short")
  tab.click("Inspect the kitchen")
  expect text_of(tab, ".tank-label span, .send small") == "65 cups | 3 cups from the tank."
  tab.click("Send water")
  expect text_of(tab, ".tank-label span, .sent b") == "62 cups | Water sent"
  expect tab.is_visible("2 hours left") and tab.is_disabled("4 jars to judge")

  tab.click("Quispe: 3 short")
  expect tab.is_disabled("Send water")
  expect text_of(tab, ".send small") == "You've sent water today."
}

test "the desk says when the tank is too low, until a fine has filled it" {
  tab = open_diary(excusing_until(11, Diary { village: 450 }))
  expect tab.is_disabled("Send water")
  expect text_of(tab, ".tank-label span, .send small") == "0 cups | The tank has under 3 cups."
  tab.click("Accuse")
  tab.click(css(".plot", showing: "Rojas"))
  tab.click("Send water")
  expect text_of(tab, ".tank-label span") == "0 cups" and pitchers(tab) == [:rojas]
}

test "the desk says when there's no hour to send water in, or the jar is full" {
  tab = open_village_seven()
  for errand in ["Ask what happened", "Inspect the net", "Inspect the path"] { tab.click(errand) }
  expect tab.is_disabled("Send water") and text_of(tab, ".send small") == "No hours are left."
  tab.click("Mamani: full")
  expect not tab.is_visible("Send water")
  expect tab.is_visible("A full jar needs no verdict, and can't be sent water.")
}

test "water that's sent outlasts a reload, and its pitcher is gone next morning" {
  tab = open_village_seven()
  tab.click("Rojas: 10 short")
  for errand in ["Ask what happened", "Inspect the net", "Send water"] { tab.click(errand) }
  expect tab.is_visible("1 hour left") and tab.is_disabled("Inspect the kitchen")
  tab.reload()
  expect text_of(tab, ".tank-label span") == "66 cups" and pitchers(tab) == [:rojas]

  judge_all(tab, "Excuse")
  tab.click("End the day")
  tab.click("Skip to dawn")
  expect pitchers(tab) == [] and tab.is_enabled("Send water")
  expect tab.texts(css(".news li")).has("Someone left 3 cups by the tank in the dark.")
}

// All that the desk, the Mamanis' nameplate and their jar show, at first and after each click.
fn mamanis_as_seen(village: VillageNumber, clicks: [Str]) -> List<Text> {
  tab = open_diary(Diary { village })
  var seen = List<Text>()
  for click in clicks {
    tab.click(click)
    seen.push(text_of(tab, ".hearing, .plot[aria-pressed=true]") + read_jar(tab, :mamani))
  }

  tab.close()
  seen
}

// On the first morning the Mamanis are 2 cups short in both. In village 141 they hid them, and in
// village 9 a dry gap took them.
test "nothing on the screen tells a thief from an honest double, until the cellar is searched" {
  set_time_limit(120s)
  for verdict in ["Excuse", "Accuse"] {
    clicks = [
      "Mamani: 2 short",
      "Ask what happened",
      "Inspect the net",
      "Inspect the path",
      verdict,
    ]
    expect mamanis_as_seen(141, clicks) == mamanis_as_seen(9, clicks)
  }

  search = ["Mamani: 2 short", "Inspect the cellar"]
  expect mamanis_as_seen(141, search)[1].contains("2 cups hidden.")
  expect mamanis_as_seen(9, search)[1].contains("Nothing is hidden.")
}

test "the clues give each household's own fog, wind and talk" {
  tab = open_diary(Diary { village: 1 })
  tab.click(css(".plot", showing: "Varela"))
  expect tab.texts(css(".clues dd"))[..3] == [
    "Patchy. It often has dry gaps.",
    "A gale, and their net is on the ridge.",
    "They have a fever in the house.",
  ]
  tab.click(css(".plot", showing: "Mamani"))
  expect tab.texts(css(".clues dd"))[0] == "Thick. It seldom fails a net."
}

test "the wind's clue is of last night's wind" {
  (day, clue) =
    each((1, "Still. Any tear is an old one."), (2, "A breeze, which seldom tears a net."))
  tab = open_diary(excusing_until(day, Diary { village: 9999 }))
  tab.click(css(".plot", showing: "Quispe"))
  expect tab.texts(css(".clues dd"))[1] == clue
}

test "a household's reply to a verdict goes by its manner" {
  set_time_limit(120s)
  (village, surname, manner, verdict, reply) = each<(VillageNumber, Str, Str, Str, Str)>(
    (9999, "Quispe", "secretive", "Excuse", "Hm."),
    (9999, "Quispe", "secretive", "Accuse", "Take it, and choke on it."),
    (9999, "Choque", "wary", "Excuse", "That's all? Well. Good morning, then."),
    (9999, "Choque", "wary", "Accuse", "I knew it would come to this. Take it."),
    (1, "Varela", "civil", "Excuse", "Thank you. We'll hope for a better night."),
    (1, "Varela", "civil", "Accuse", "If that's your judgment, keeper. Here."),
    (9999, "Mamani", "open", "Excuse", "Bless you, keeper. Come up for tea."),
    (9999, "Mamani", "open", "Accuse", "You'd say that of us, in front of everyone?"),
  )

  tab = open_diary(Diary { village })
  tab.click(css(".plot", showing: surname))
  tab.click(verdict)
  expect text_of(tab, ".manner, .reply span") == "seem {manner} | “{reply}”"
}
