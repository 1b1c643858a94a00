# Reviews

## 2027-01-09, of 9a24041

Two small bugs, both on the screen. I found none in the rules, the figures or the save.

### Bugs

**1. Picking the household that you judged last takes the focus away, so a second Enter ends the day.**

- Input: village 7, day 1. Excuse the Quispes, the Rojases and the Choques, and reload. The desk says
  "You can still pick one on the hillside, and send that household water." Put the keyboard on
  "Choque: excused", and press Enter twice. Picking another household first does as well as a reload.
- Right answer: the Choques' hearing opens, the focus stays on the hillside, and no move is played, as
  happens on "Rojas: excused". Looking at a household isn't a move, and ending a day can't be undone.
- What it did: the first Enter moved the focus to "End the day", and the second saved `end_day`. It was
  day 2, and the water could no longer be sent. At 375 by 667, one tap on the Choques scrolls the
  hillside off the screen, while a tap on the Rojases scrolls nothing.

**2. The register's search doesn't find a day as the register writes it.**

- Input: village 7, with every short jar excused to the end. Under "Every short jar", search for `Day 3`.
- Right answer: results that include that morning's five jars, since each of their rows begins "Day 3".
  Other words in a row are found, as with `torn net` and `Quispe hidden`.
- What it did: "No results". So did `day 12` and `Day`. A bare `3` gives 20 rows from many days, and
  the Day column has no filter.

### For the owner to decide

- **A search can find last night's theft and account for none of it.** This is README.md's open
  question, and it starts as early as day 2. In village 21, excuse everyone on day 1, and on day 2
  inspect the Quispes' kitchen and cellar. The desk says "3 cups extra for a newborn.", "2 cups hidden."
  and "3 accounted for, 2 unexplained.", though those 2 were hidden that night. A keeper may go looking
  for another cause. In my seasons, 325 searches were of a household that had hidden water that night:
  119 counted all of it, 36 part and 170 none. In 47 of those 170, nothing in the cellar was older.
- **On a phone, a slow second tap on "Skip to dawn" plays a move.** Dawn scrolls the hearing under the
  finger. In village 7 at 375 by 667, end day 1, and tap the right half of that button twice, 0.7 seconds
  apart: the Quispes are accused. It searches their cellar at 390 by 844, and sends them water at 768 by
  1024. A quick double tap is safe, and so is a tap just after the night ends by itself.
- **The chronicle doesn't name a hardship that cost no cup.** In village 119, excuse everyone, and on day
  3 send the Choques water. That page says "Eased a need", but lists only a dry gap and a torn net. Their
  sick goat isn't mentioned, so the keeper can't see what the need was.

### What I tried

All of it was in Chromium, with an emulated touch screen for phones. I had no real phone or screen reader.

- 60 whole seasons by the page's own buttons, with random inquiries, verdicts and water, against a
  separate model. It checked which buttons were enabled, the tank, fines, findings, the line of cups
  accounted for, the notes, cellars, trust, the chronicle's tallies and the harvest. All agreed.
- Fifteen odd village numbers, blocked storage, reloads, two tabs judging one jar at once, and replacing
  a season from another tab.
- Double clicks and taps on the buttons that lead onward, at eleven window sizes. The keyboard, large
  text, eleven mornings of notes, and sorting and searching the register.
- Four ways for a view to reach the sealed truth, in a copy. The compiler refused each.
