# Keeper of the Fog Nets

This is a game of judgment, played in a browser, about being fair to people when you can't be sure.
You keep the common tank in a village that harvests fog. For twelve dry days, six households bring you
the night's catch, and some jars come short. Was it a dry gap in the fog, a torn net, a spill, a sick
child, or a thief? Your aim is to keep the beans watered and the village on your side. You find out
what really happened when the rains come.

## Starting the game

The game is written in Stet. Run this in the project's folder, and open http://127.0.0.1:8080. It
needs Node 22.15 or later.

    stet run --watch

Choose a village, and click "Begin the season". A village can have any whole number from 1 to 9999,
and the page offers one at random. The same number always deals the same nights. "Handbook" gives the
rules as you play, and "New season" replaces the season that you're in.

## A first morning, in village 7

1. Type 7 under "Village", and click "Begin the season". Watch the night pass, or click "Skip to dawn".
   The tank has 69 cups. The Quispes are 3 cups short, the Rojases 10 and the Choques 8, and the other
   three jars are full.
2. The desk opens at the Quispes, who seem secretive, and brought 3 cups of the 6 expected. Click
   "Cellar", which takes 2 of your 5 hours. The desk says "3 cups hidden." and "All 3 accounted for."
3. Click "Accuse". The desk says "You accused them, and took 3 cups.", and the tank has 72.
4. Click "Next short jar" to hear the Rojases, and then "Ask what happened", which takes 1 hour. They
   say "Our net is torn. The fog blows straight through the hole."
5. Click "Net", which takes your last 2 hours. The desk says "Tear mended: 6 cups lost." and "6
   accounted for, 4 unexplained." Click "Excuse".
6. Click "Next short jar". You have no hours left for the Choques, so you have to guess. Click "Excuse".
7. Click "End the day". The beans drink 48 cups, which leaves 24 in the tank, and night falls.

At the rains, the chronicle will say that the Quispes were rightly accused, and the Rojases rightly
excused, since they had spilled the other 4 cups. The Choques fooled you. They lost 4 cups to a dry gap
and 2 to a torn net, but they hid 2 as well.

## The rules

### Looking into a short jar

Compare each jar with its chalk mark, the fog over its net, the wind and the village's talk. Open
**Before** to read what a household said on earlier mornings, what you found and took, whether you sent
water, and how many cups your inspections left unexplained.

You have five hours a morning for the whole village. You can **ask** a household what happened, which
takes 1 hour, and you may be lied to. You can **inspect** its fog gauge, net, path, cellar or kitchen,
which takes 2 hours, and you learn the truth about that alone.

Inspecting a torn net mends it. Inspecting the cellar is a **search**, and costs you trust if it's
empty. The kitchen shows that morning's hardship and the extra cups drunk for it, even 0, or else that
there's none. A look there moves no trust, and isn't a search.

### What's accounted for

After your first inspection of a jar, its desk says "6 accounted for, 4 unexplained.", or "All 10
accounted for." The two figures add up to the shortfall. The line costs no hour, and stays until the
day ends. Nothing that's said accounts for a cup, and that morning's verdict, what you take and the
water that you send don't change it. The same cups are drawn into the jar on the hillside, in the
chronicle's colors, and that morning's note under "Before" ends with how many were left.

The gauge, the net, the path and the kitchen account for all the cups that they find. The cellar may
hold older water too, so it accounts only for what it holds **beyond the most that could be left from
before**. That goes by your own notes on the household, and is 0 on the first morning. Each day it
changes in three steps:

1. It becomes what you found in the cellar. If you didn't search, it grows by the unexplained cups.
2. It falls by what you took, but not below 0.
3. It grows by 3 if you sent water, which they may have hidden.

So if a jar was left with 3 cups unexplained on day 1, a cellar of 5 on day 2 accounts for 2. A search
may account for only part of that night's theft, or for none of it, so a cup that's unexplained may
still have been hidden.

### Verdicts

You must **excuse** or **accuse** every short jar before the day can end. An accusation takes all the
water that a search found, or else a fine of up to 3 cups. The household and those next door then grow
more open or more secretive, which you can see in their faces, shutters and fences.

An accusation is right whenever the cellar holds water, old or new. Where it was true only of older
water, the chronicle's register adds the cellar as it stood at dawn, as in "4 to a torn net; 3 in the
cellar from before".

A keeper who saw the water wasn't fooled. Excusing a household that hid water that night with no
hardship is "Knowingly pardoned" if you searched its cellar that same morning, and otherwise "Fooled
you". The two move trust alike. The chronicle's "Spared in need" and "Punished in need" go by a hardship
alone, and not by that day's fine.

### Sending water

Once a morning in the whole village, you can send 3 cups to a household whose jar is short, before or
after its verdict. It takes 1 hour. The cups leave the tank at once, at the beans' expense, so it must
have 3. When you can't send, the desk says why. The jar still needs its verdict, and a pitcher stands
at their door that morning.

They get the water at dusk, so it changes none of that morning's answers, findings or verdicts. A
household is **in need** if it had a hardship that morning, thirst included, or if that day's fine
took any of its drinking water. Its cellar and trust count as they stand when you end the day.

| The household | The chronicle's name | The 3 cups are | Its trust | Next door |
|-|-|-|-|-|
| In need, under 6 cups in the cellar | Eased a need | used | +15 | +4 |
| In need, 6 or more | Helped a hoarder | used | +5 | −6 |
| No need, trust 45 or more | Sent back | delivered | 0 | −3 |
| No need, trust under 45 | Went to the cellar | hidden | 0 | −6 |

A household that uses the water isn't thirsty next morning from that day's fine. Only the chronicle
says which of the four it was.

### Dusk and the beans

When you end the day, any water that you sent is taken in first. Then dusk goes on with the new trust:
households that trust you enough bring back their cellars, trust fades, and the beans draw on the tank.
Cups that are brought back or sent back make one nameless total, which is left by the tank in the dark.
Each cup that the beans go without costs 1% of the harvest.

"Beans need" goes by the whole season's fog, the nights to come included. It gives away that total to
within 14 cups, and nothing about any household.

### The chronicle

The chronicle opens when the rains come.

- It gives you a title, which goes by the harvest and the village's trust alone, however they were won.
- It shows how two other keepers would have fared. One always excuses, the other always accuses, and
  neither sends water.
- It draws any morning again as it really was. That page says in words whose cellars held water at dawn
  and how many cups, even where the jar was full, or else that all were empty. A cellar is never drawn
  with more than 40 flasks.
- It charts each household's trust. The charts have a key to their dots, and number the days.
- Its register of short jars can be searched by any words in a row's cells, and filtered by day,
  household or judgment. It has a "Water sent" column if you sent any.

### Saving

The season is saved in the browser as you go. If a tab has missed what another one saved, your next
move there only brings it up to date.

A saved season always replays as it was played. Only the village and the moves are saved, with no
version. So no change to the program may alter what a village deals, when a move is allowed, or the
cups, trust and harvest that come of it. A new kind of move may be added, as the kitchen and sending
water were, and a season that's already saved can use it from then on.

### Keys, clicks and taps

At dawn the keyboard's focus goes to the desk, unless it's on something else that outlasts the night,
such as the handbook. A verdict moves it to the button that leads onward. Picking a household leaves
it on the hillside.

No move can be undone, and the page can't know what a press meant. Stet itself ignores the second half of
a double click that lands on another control. The game holds back two more kinds of press, and no other.

- A click or tap that comes within 1 second and 30 pixels of the one before plays no move if another
  button has come to that place in the window meanwhile. Nor does a third press there within the same
  second. A button that now plays another move, or is for another morning, counts as another button.
  This never holds back a key.
- A morning on which every jar is full can't be ended in its first half second, even by a key, since
  that press may have been meant to skip the night.

## Limits

- Stet's pages are experimental, and this one has only been tried in Chromium.
- The chronicle doesn't say what an accusation took, who brought a cellar back, or which hardship a
  household had if it cost no cup.
- On a small screen, a register's link may leave its jar's story below the window.
- The page isn't styled for forced colors.

## What's proved

Each point in this section is proved, for any village and any moves, unless it says otherwise. The
proofs cover `Season.new` and `Season.play`, through which every move on the page goes, and the
chronicle that's made from them. They don't cover the screen, or most of the game's amounts, which are
[only tested](#whats-only-tested).

**Every cup collected or sent is delivered, used, spilled or hidden.**

- This balances for each night, each household's season and the whole village.
- Apart from the night's catch, a cup changes hands only by an accusation, as water that you send, or
  when a cellar is brought back at dusk.
- The tank receives just what households deliver. Nothing leaves it but what you send, and what the
  beans draw once an evening.
- An accusation takes at least a cup, and all that a search found. Unless a search found water, nobody
  pays more than they were short, or more than 3 cups.

**Every cup that you send leaves the tank once, and goes to the household that you sent it to.**

- Sending takes 1 hour and 3 cups, and changes no household's water or trust until dusk.
- Then the cups are used, sent back or hidden, as [the table](#sending-water) says. Those sent back are
  in the total that's left by the tank.
- A household that was sent water isn't thirsty from that day's fine.
- The desk has a reason to give when a short jar can't be sent water, and only then.

**A household holds water back only because of its own need and its view of your fairness.**

- What it drinks extra and hides each night goes only by its spare water, its need and its trust.
- Its need is its own hardship, or else thirst from a fine that its cellar couldn't cover.
- With trust of 70 or more, it hides nothing. With no need and trust of 45 or more, it holds nothing
  back. More trust or less need never makes it hold back more.
- Whether it brings its cellar back goes by its trust alone.

**Trust is a household's view of your fairness.** It runs from 0 to 100, and stops at either end.

- Only five things move it: being asked, having an empty cellar searched, a verdict there or next door,
  your water there or next door, and fading at dusk toward where it began. Weather and luck don't.
- Excusing a household that hid nothing that night raises its trust and lowers nobody's, even if its
  cellar holds older water.
- Excusing one that did hide water that night raises its trust if it had a hardship that morning, and
  otherwise lowers it.
- Accusing one whose cellar is empty lowers its trust and raises nobody's.
- Accusing one whose cellar holds water, old or new, lowers its trust if it had a hardship that morning,
  and otherwise raises it.
- Water that you send can cost trust only next door to a household that had no need, or 6 or more cups
  in its cellar. It can win trust only at or next door to one in need.

**An inspection always tells the truth about the one thing inspected.**

- It gives one true finding, about the household and the thing that you chose. No other jar changes.
- A search finds exactly what's in the cellar.
- The kitchen shows that morning's hardship and the extra cups drunk. No other inspection shows a
  hardship.
- A net that's been inspected is whole until it tears again.

**The cups accounted for and unexplained add up to the shortfall, and neither is below 0.**

- No cause is given more cups than it took that night, so older water never passes for a new theft.
- The gauge, the net, the path and the kitchen each account for all that their cause took once they're
  inspected, and for none before.
- A search accounts only for the cups that [can't be older](#whats-accounted-for).
- Nothing but an inspection changes a jar's two figures that morning.

**A household that hid nothing that night never lies when asked.** It may still refuse to say.

**The truth stays sealed until the rains.** Besides the hours, the tank and your own moves, you learn
only these things:

- Each dawn you see the sky, and each household's jar, its manner and any hardship that's talked of.
- You hear the answer when you ask, and get the one finding when you inspect.
- You hear the total that was brought back or sent back at dusk, but not by whom.
- You're told [what the beans need](#dusk-and-the-beans).

Two seasons that agree in those look the same to you, whatever differs underneath. So a verdict, its
payment, sending water and the cups accounted for tell you nothing more that morning. A manner goes by
the family and its trust alone, and an answer doesn't depend on older water in the cellar. Trust does
follow the truth of a verdict, so the next day's manners and jars are a fair clue. There's no chronicle
until the season is over, though nothing stops you from playing the same village twice.

The proof covers what the rules tell the screen, and package.stet has the compiler refuse a view that
asks for more. Five files are exempt, and could play ahead: game.stet, and dealer.stet, diary.stet,
rivals.stet and chronicle.stet in rules/. That they leak nothing is only tested. For each of the twelve
days, sealed.tests plays two villages that tell the keeper the same but differ underneath, and compares
their screens.

**The chronicle tells what really happened.**

- No move alters what happened in a night, or the record of an earlier morning.
- The chronicle lists every short jar and no full one. Each has your verdict, the outcome that fits it
  and the truth, and causes that add up to exactly what's missing.
- A jar is "Knowingly pardoned" only if you searched its cellar that morning, and "Fooled you" only if
  you didn't. A search never changes what a verdict does to trust.
- The cellars listed for a morning are just those that held water at dawn.
- It records what became of your water at each jar that was sent some, and at no other.

**You can make every move that the rules allow, and no other.**

- A short jar that's waiting can be judged either way, and asked about or inspected while there are
  hours for it. No jar is asked about twice, judged twice or inspected twice for the same thing.
- Any short jar can be sent water while there's an hour, the tank has 3 cups and none has been sent that
  morning.
- The day can end once no jar is waiting.
- A move that isn't allowed changes nothing, and no move changes the weather or the luck to come.

No proof says that a call returns. Arithmetic, indexes and ranges, such as a trust from 0 to 100, are
checked at run time wherever the compiler can't prove them.

## What's only tested

- **Everything on the screen** is only tested: that a button plays its own move, the words, the
  figures, the canvas, the keyboard and a phone's layout. That includes the first morning above, and
  whether the desk, the drawn jar and the note under "Before" show the same cups accounted for.
- **No real screen reader** has been tried. Tests check that no word is hidden from one once a season
  has begun, that each move's button is described by the hours and the small print that it shows, and
  that the line of cups accounted for is marked to be read out.
- **The presses that are held back** are only tested. Tests press twice on eight screens, at three
  sizes, with a mouse or an emulated finger. They also click and press a key just after dawn.
- **The amounts** are only tested: how much a gap, a tear or a spill takes, how long a tear lasts, the
  exact fine, the size of each change in trust, the harvest, and the odds behind the hints about fog
  and wind.
- **How people react** is only tested: which answer a household picks, and what the neighbors make of a
  verdict on the guilty.
- **The rest of the chronicle** is only tested: the tallies, the charts, the register's note of older
  water, the keeper's title and the two other keepers.
- **Saving** is only tested, also with two tabs at once. Two checksums over all 9,999 villages test that
  a saved season replays as it always has. One dates from before the kitchen and sending water, and the
  other has both.
- **The game's balance** is only tested: a keeper who pays attention does better, on average, than one
  who always excuses or always accuses.

## Where things are

Run these two before you commit a change. The tests need Chromium, and take some minutes.

    stet prove --thorough
    stet test --thorough --scripts

| In site/src | What it holds |
|-|-|
| rules/ | This has the game and its claims, with no vars or views. Start at season.stet. promises.stet says what each move does, dusk_proof.stet has the steps that prove that for dusk, and secrecy.stet proves what stays sealed. |
| app.stet | This is the page and its masthead. |
| game.stet | This has the page's state: the saved diary of moves, who is being heard, and what the onward button does. It also holds back a press just after dawn. |
| presses.stet | This stops a second click or tap from playing a move that has just come under it. |
| scene/ | This is the canvas. picture.stet says what's to be shown, and painter.stet draws it. |
| views/ | These are the desk, the dialogs and the chronicle. Start at morning.stet or ending.stet. |
| words/ | This has what the villagers, the keeper's notes and the chronicler say. |

A file's tests are beside it, in the .tests file of the same name. So saving is tested in game.tests,
and both kinds of press that are held back in presses.tests. These have no file of their own to test:

| In site/src | What it holds |
|-|-|
| accessibility.tests | This tests what a keyboard and a screen reader can reach on every screen. |
| layout.tests | This tests that every screen fits its window, down to the narrowest phone. |
| reckoning.tests | This tests the cups accounted for, wherever the page tells them. |
| sealed.tests | This compares the screens of twin villages, which rules/twins.tests makes. |
| helpers.tests | These helpers open a tab, and play a saved season to any morning or to the rains. |
| rules/staging.tests | These helpers set up households and seasons by hand. |

Each `spec fn`, and each plain model in a test, repeats a rule on purpose. Keep it apart from the code
that it checks, so that one slip can't change both.

The page uses Stet's look, icons, dialog, tabs, tooltips and data table. It leaves out toasts, since
the morning's news has to stay in view while you judge, and shortcuts, since a verdict can't be
undone and shouldn't be one stray key away. The small tallies and comparison in the chronicle are
figures with nothing to sort, and the notes under "Before" are sentences, so they aren't data tables.
