# Keeper of the Fog Nets

A game of judgment in a village that harvests fog. For twelve dry days, six households bring the
night's catch to a common tank, and some jars come short. Was it a dry gap in the fog, a torn net, a
spill, a sick child, or a thief? You find out when the rains come.

    stet run --watch    # play at http://127.0.0.1:8080
    stet test           # needs Node 22.15 or later, and Chromium
    stet prove

It's written in Stet, whose pages are experimental. It has only been tried in Chromium.

## How to play

- Compare each jar with its chalk mark, the fog over its net, the wind and the village's talk.
- You have five hours a morning. **Ask** (1 hour) and you may be lied to. **Inspect** (2 hours) the
  fog gauge, the net, the path or the cellar, and you learn the truth about that alone. Inspecting a
  torn net mends it.
- **Excuse** or **accuse** every short jar. The household and those next door grow more open or more
  secretive, which you can see in their faces, shutters and fences.
- Keep the beans watered and the village on your side. Then read the chronicle, which draws any
  morning again as it really was, and shows how two other keepers would have fared.

The season is saved in the browser as you go. A village's number always deals the same nights.

## The rules that it keeps

**Every cup collected is delivered, used, spilled or hidden.** It's proved that this balances for
each night, each household's season and the whole village, through every fine and every cup brought
back. It's also proved that the tank receives just what households deliver, that no cup leaves it
but those the beans draw, and that a shortfall's five causes add up to exactly what's missing.

**A household holds water back only because of its own need and its view of your fairness.** It's
proved that what a household drinks extra and hides each night is one function of its spare water,
its own need and its own trust. Of that function, it's proved that a household whose trust is 70 or more
hides nothing, that one with no need and no grievance holds nothing back, and that more trust or less need
never makes it hold back more. How trust rises and falls with your verdicts, and who counts as a
neighbor, are only tested.

**An inspection always tells the truth about the one thing inspected.** It's proved that an
inspection adds one finding, about the household and the thing that you chose, and that every finding
matches what happened. A search finds exactly what's in the cellar.

It's proved too that a household which hid nothing that night never lies when asked, that a move which
isn't allowed changes nothing, that no move changes the weather or the luck to come, and that there's
no chronicle until the season is over.

Everything on the screen is only tested: the words, the figures, the canvas (by reading its pixels),
saving, two tabs at once, the keyboard and a phone's layout. So are the odds behind the hints about
fog and wind, and the game's balance: a keeper who pays attention does better, on average, than one
who always excuses or always accuses.

## Where things are

| In site/src | |
|-|-|
| rules/ | The game and its claims, with no vars or views. Start at season.stet |
| game.stet | The page's state: the saved diary of moves, and who is being heard |
| scene/ | The canvas. picture.stet says what's to be shown, and painter.stet draws it |
| views/ | The desk, the dialogs and the chronicle |
| words/ | What the villagers and the chronicler say |

The page uses Stet's look, icons, dialog, tabs, tooltips and data table. It leaves out toasts, since
the morning's news has to stay in view while you judge, and shortcuts, since a verdict can't be
undone and shouldn't be one stray key away. The small tally and comparison in the chronicle are
figures with nothing to sort, so they aren't data tables.
