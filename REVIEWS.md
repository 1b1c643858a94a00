# Reviews

## 2027-01-09, of 9a24041

Two small bugs, both on the screen. I found none in the rules, the figures or the save.

### Bugs

**1. Picking the household that you judged last takes the focus away, so a second Enter ends the day.**

- Input: village 7, day 1. Excuse the Quispes, the Rojases and the Choques, and reload. The desk says
  "You can still pick one on the hillside, and send that household water." Put the keyboard on
  "Choque: excused", and press Enter twice. Picking another household first does as well as a reload.
- Right answer: the Choques' hearing opens, the focus stays on the hillside, and no move is played, as
  happens on "Rojas: excused". Looking at a household isn't a move, and ending a day can't be undone.
- What it did: the first Enter moved the focus to "End the day", and the second saved `end_day`. It was
  day 2, and the water could no longer be sent. At 375 by 667, one tap on the Choques scrolls the
  hillside off the screen, while a tap on the Rojases scrolls nothing.

**2. The register's search doesn't find a day as the register writes it.**

- Input: village 7, with every short jar excused to the end. Under "Every short jar", search for `Day 3`.
- Right answer: results that include that morning's five jars, since each of their rows begins "Day 3".
  Other words in a row are found, as with `torn net` and `Quispe hidden`.
- What it did: "No results". So did `day 12` and `Day`. A bare `3` gives 20 rows from many days, and
  the Day column has no filter.

### For the owner to decide

- **A search can find last night's theft and account for none of it.** This is README.md's open
  question, and it starts as early as day 2. In village 21, excuse everyone on day 1, and on day 2
  inspect the Quispes' kitchen and cellar. The desk says "3 cups extra for a newborn.", "2 cups hidden."
  and "3 accounted for, 2 unexplained.", though those 2 were hidden that night. A keeper may go looking
  for another cause. In my seasons, 325 searches were of a household that had hidden water that night:
  119 counted all of it, 36 part and 170 none. In 47 of those 170, nothing in the cellar was older.
- **On a phone, a slow second tap on "Skip to dawn" plays a move.** Dawn scrolls the hearing under the
  finger. In village 7 at 375 by 667, end day 1, and tap the right half of that button twice, 0.7 seconds
  apart: the Quispes are accused. It searches their cellar at 390 by 844, and sends them water at 768 by
  1024. A quick double tap is safe, and so is a tap just after the night ends by itself.
- **The chronicle doesn't name a hardship that cost no cup.** In village 119, excuse everyone, and on day
  3 send the Choques water. That page says "Eased a need", but lists only a dry gap and a torn net. Their
  sick goat isn't mentioned, so the keeper can't see what the need was.

### What I tried

All of it was in Chromium, with an emulated touch screen for phones. I had no real phone or screen reader.

- 60 whole seasons by the page's own buttons, with random inquiries, verdicts and water, against a
  separate model. It checked which buttons were enabled, the tank, fines, findings, the line of cups
  accounted for, the notes, cellars, trust, the chronicle's tallies and the harvest. All agreed.
- Fifteen odd village numbers, blocked storage, reloads, two tabs judging one jar at once, and replacing
  a season from another tab.
- Double clicks and taps on the buttons that lead onward, at eleven window sizes. The keyboard, large
  text, eleven mornings of notes, and sorting and searching the register.
- Four ways for a view to reach the sealed truth, in a copy. The compiler refused each.

## 2027-01-09, a second review, of 7ca9ea7

The code is the same as in the review above, so I looked where that didn't. One small bug, for people
who use a screen reader. I found none in the rules, the figures, the canvas or the save.

### Bugs

**1. The desk's buttons don't tell a screen reader what a move costs or takes.**

- Input: village 7, day 1. Read the names and descriptions of the desk's buttons in Chromium's
  accessibility tree. Then pick the Choques, search their cellar, and read "Accuse" again.
- Right answer: each button's name or description has the terms that are printed on it, as "Send water"
  has "3 cups from the tank." README.md says that no word is hidden from a screen reader once a season
  has begun, and these moves can't be undone.
- What it did: "Accuse" is only "Accuse", with no description, whether it shows "Fine them 3 cups" or
  "Seize the 2 cups". "Inspect the cellar" leaves out "An insult, if it's empty.", which is the page's
  only warning that a search can cost trust, since the handbook has none. Asking and the other
  inspections lose their small print too, and no button gives its hours.
- The words are still in the tree as text inside each button, so some screen readers may reach them by
  browsing. They aren't in what's announced when a button gets the focus. I had no real screen reader.

### For the owner to decide

- **The chronicle doesn't say what you took, or who brought a cellar back.** In village 7, excuse everyone
  until day 12, then search the Choques' cellar and accuse them, which seizes 41 cups. Their story says
  "4 hidden" and "Rightly accused", and neither it nor the register gives the seizure. That page has the
  41 cups twice, in their cellar at dawn and in the tank's 69. In village 119, excuse everyone, and send
  the Choques water on day 3. Next morning "Someone left 3 cups by the tank in the dark." The chronicle
  never says who: their cellar is just missing from day 4's list.
- **A slow second press on the last verdict can end the day.** If the onward button is below the window, a
  verdict scrolls it under the pointer. In village 7 at 1280 by 600, excuse the Quispes and the Rojases,
  reload, and click "Excuse" twice, 0.6 seconds apart. The day ends, and water can no longer be sent. It's
  the same at 375 by 667, with the verdicts at the foot of the screen. A quick double press is safe.
- **Accusing everyone can be remembered as fair.** With no inquiry and every short jar accused, 784 of the
  9,999 villages give "The Steady Keeper", and "on the whole people thought you fair". In village 375 that's
  above 8 wrongly accused and 18 punished in need, with trust down from 52 to 50.
- **The register's links don't always show the jar that they name.** In village 7, excuse everyone, and
  follow the Arayas' "Day 6". At 375 by 667 their story is below the screen, and at 844 by 390 all the
  stories are. From the keyboard, the focus stays in the register, and the next Tab scrolls back there.
- **With forced colors, as in Windows' high contrast,** the small jars under "Before" are all drawn empty,
  "Excuse" and "Accuse" have no outline, and the bar of where the water went is blank, as are its key's
  colors. The words and figures are all still there.

### What I tried

All but the last was in Chromium, on the built page, with an emulated touch screen for phones.

- The canvas's own pixels, over 12 seasons of random inspections, verdicts and water. 864 jars agreed with
  the desk on the cups brought and accounted for, and 864 with the chronicle's stories on each cause.
- Storage that's really full, a frozen tab, and Back after the save had changed. A second tab ending the
  season during this one's night, and replacing one chronicle with another.
- The register's filters, pages, columns and links. Tooltips up to 1920 by 1080, phones on their side, a
  double tap on the handbook's "Close", forced colors and the accessibility tree.
- 40 changes of season in one tab, and then 90 seconds of animation. It kept one frame loop at 60 frames a
  second, and about 6 MB of heap.
- Both other keepers through all 9,999 villages, by `stet eval`. Every season reached its chronicle.
