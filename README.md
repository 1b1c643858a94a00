# Keeper of the Fog Nets

A game of judgment in a village that harvests fog. For twelve dry days, six households bring the
night's catch to a common tank, and some jars come short. Was it a dry gap in the fog, a torn net, a
spill, a sick child, or a thief? You find out when the rains come.

    stet run --watch    # play at http://127.0.0.1:8080
    stet test           # needs Node 22.15 or later, and Chromium
    stet prove

It's written in Stet, whose pages are experimental. It has only been tried in Chromium.

## How to play

- Compare each jar with its chalk mark, the fog over its net, the wind and the village's talk.
- You have five hours a morning. **Ask** (1 hour) and you may be lied to. **Inspect** (2 hours) the
  fog gauge, the net, the path, the cellar or the kitchen, and you learn the truth about that alone.
  Inspecting a torn net mends it. The kitchen shows that morning's hardship and the extra cups drunk
  for it, even 0, or else that there's none. It moves no trust, and isn't a search.
- Once you've inspected a jar, a line under its shortfall says how many of the missing cups are
  **accounted for**, and how many are unexplained. See below.
- **Excuse** or **accuse** every short jar. The household and those next door grow more open or more
  secretive, which you can see in their faces, shutters and fences.
- **Send water** (1 hour) to a household whose jar is short, at the beans' expense. See below.
- Open **Before** to read what a household said on earlier mornings, what you found and took,
  whether you sent water, and how many cups your inspections left unexplained.
- Keep the beans watered and the village on your side. Then read the chronicle, which draws any
  morning again as it really was, and shows how two other keepers would have fared. Its register of
  short jars can be searched by any words in a row's cells, and filtered by day, household or judgment.

At dawn the keyboard's focus goes to the desk, unless it's on something else that outlasts the night,
such as the handbook. A verdict moves it to the button that leads onward. Picking a household leaves
it on the hillside.

The season is saved in the browser as you go. If a tab has missed what another one saved, your next
move there only brings it up to date. A village's number always deals the same nights.

### What's accounted for

After your first inspection of a jar, its desk says "6 accounted for, 4 unexplained.", or "All 10
accounted for." The two figures add up to the shortfall. The line costs no hour, and stays until the
day ends. Nothing that's said accounts for a cup, and that morning's verdict, what you take and the
water that you send don't change it. The same cups are drawn into the jar on the hillside, in the
chronicle's colors, and that morning's note under "Before" ends with how many were left.

The gauge, the net, the path and the kitchen account for all the cups that they find. The cellar may
hold older water too, so it accounts only for what it holds **beyond the most that could be left from
before**. That goes by your own notes on the household, and is 0 on the first morning. Each day:

- it becomes what you found in the cellar, or if you didn't search, grows by the unexplained cups
- then it falls by what you took, but not below 0
- and it grows by 3 if you sent water, which they may have hidden

So if a jar was left with 3 cups unexplained on day 1, a cellar of 5 on day 2 accounts for 2. A cup
that's unexplained may still have been hidden, even after a search.

### Sending water

Once a morning in the whole village, you can send 3 cups to a household whose jar is short, before or
after its verdict. They leave the tank at once, so it must have 3. When you can't send, the desk says
why. The jar still needs its verdict, and a pitcher stands at their door that morning.

They get the water at dusk, so it changes none of that morning's answers, findings or verdicts. A
household is **in need** if it had a hardship that morning, thirst included, or if that day's fine
took any of its drinking water. Its cellar and trust count as they stand when you end the day.

| The household | The chronicle's name | The 3 cups are | Its trust | Next door |
|-|-|-|-|-|
| In need, under 6 cups in the cellar | Eased a need | used | +15 | +4 |
| In need, 6 or more | Helped a hoarder | used | +5 | −6 |
| No need, trust 45 or more | Sent back | delivered | 0 | −3 |
| No need, trust under 45 | Went to the cellar | hidden | 0 | −6 |

A household that uses the water isn't thirsty next morning from that day's fine. Cups sent back join
the nameless total that's left by the tank in the dark. Then dusk goes on with the new trust: cellars
are brought back, trust fades, and the beans draw. Only the chronicle says which of the four it was.
Its register has a "Water sent" column if you sent any. The two other keepers send nothing.

## What the owner has settled

1. **An accusation is right whenever the cellar holds water, old or new.** Where it was true only of
   older water, the register adds the cellar as it stood at dawn, as in "4 to a torn net; 3 in the
   cellar from before".
2. **A keeper who saw the water wasn't fooled.** Excusing a household that hid water that night with
   no need is "Knowingly pardoned" if you searched its cellar that same morning, and otherwise "Fooled
   you". The two move trust alike. The trust charts have a key to their dots, and number the days.
3. **"Beans need" goes by the whole season's fog,** the nights to come included. It gives that total
   to within 14 cups, and nothing about any household.
4. **A saved season always replays as it was played.** Only the village and the moves are saved, with
   no version. So no change may alter what a village deals, when a move is allowed, or the cups, trust
   and harvest that come of it. A new kind of move may be added, as the kitchen and sending water were,
   and a season that's already saved can use it from then on.
5. **A cellar is drawn with at most 40 flasks.** Each morning's page in the chronicle says in words
   whose cellars held water at dawn and how many cups, even where the jar was full, or else that all
   were empty.
6. **A search accounts only for the cups that [can't be older](#whats-accounted-for),** even where
   that's none of that night's theft.
7. **The keeper's title goes by the harvest and the village's trust alone,** however they were won.

## Limits

- The page can't know what a press meant. A click or tap that comes within 1 second and 30 pixels of
  the one before plays no move if another button has come to that place in the window meanwhile. Nor
  does a third press there within the same second. A button that now plays another move, or is for
  another morning, counts as another button. This holds back no other press, and no key.
- The chronicle doesn't say what an accusation took, who brought a cellar back, or which hardship a
  household had if it cost no cup.
- On a small screen, a register's link may leave its jar's story below the window.
- The page isn't styled for forced colors.

## The rules that it keeps

Each point under these rules is proved, for any village and any moves, unless it says otherwise. The
proofs cover `Season.new` and `Season.play`, through which every move on the page goes, and the
chronicle that's made from them. They don't cover the screen, or most of the game's amounts: see
[What's only tested](#whats-only-tested).

**Every cup collected or sent is delivered, used, spilled or hidden.**

- This balances for each night, each household's season and the whole village.
- Apart from the night's catch, a cup changes hands only by an accusation, as water that you send, or
  when a cellar is brought back at dusk.
- The tank receives just what households deliver. Nothing leaves it but what you send, and what the
  beans draw once an evening.
- An accusation takes at least a cup, and all that a search found. Unless a search found water, nobody
  pays more than they were short, or more than 3 cups.

**Every cup that you send leaves the tank once, and goes to the household that you sent it to.**

- Sending takes 1 hour and 3 cups, and changes no household's water or trust until dusk.
- Then the cups are used, sent back or hidden, as [the table](#sending-water) says. Those sent back are
  in the total that's left by the tank.
- A household that was sent water isn't thirsty from that day's fine.
- The desk has a reason to give when a short jar can't be sent water, and only then.

**A household holds water back only because of its own need and its view of your fairness.**

- What it drinks extra and hides each night goes only by its spare water, its need and its trust.
- Its need is its own hardship, or else thirst from a fine that its cellar couldn't cover.
- With trust of 70 or more, it hides nothing. With no need and trust of 45 or more, it holds nothing
  back. More trust or less need never makes it hold back more.
- Whether it brings its cellar back goes by its trust alone.

**Trust is a household's view of your fairness.** It runs from 0 to 100, and stops at either end.

- Only five things move it: being asked, having an empty cellar searched, a verdict there or next door,
  your water there or next door, and fading at dusk toward where it began. Weather and luck don't.
- Excusing a household that hid nothing that night raises its trust and lowers nobody's, even if its
  cellar holds older water.
- Excusing one that did hide water that night raises its trust if it had a hardship that morning, and
  otherwise lowers it.
- Accusing one whose cellar is empty lowers its trust and raises nobody's.
- Accusing one whose cellar holds water, old or new, lowers its trust if it had a hardship that morning,
  and otherwise raises it.
- Water that you send can cost trust only next door to a household that had no need, or 6 or more cups
  in its cellar. It can win trust only at or next door to one in need.

**An inspection always tells the truth about the one thing inspected.**

- It gives one true finding, about the household and the thing that you chose. No other jar changes.
- A search finds exactly what's in the cellar.
- The kitchen shows that morning's hardship and the extra cups drunk. No other inspection shows a
  hardship.
- A net that's been inspected is whole until it tears again.

**The cups accounted for and unexplained add up to the shortfall, and neither is below 0.**

- No cause is given more cups than it took that night, so older water never passes for a new theft.
- The gauge, the net, the path and the kitchen each account for all that their cause took once they're
  inspected, and for none before.
- A search accounts only for the cups that [can't be older](#whats-accounted-for). That may be fewer
  than were hidden that night, or none of them.
- Nothing but an inspection changes a jar's two figures that morning.

**A household that hid nothing that night never lies when asked.** It may still refuse to say.

**The truth stays sealed until the rains.** Besides the hours, the tank and your own moves, you learn
only these:

- each dawn, the sky, and each household's jar, its manner and any hardship that's talked of
- the answer when you ask, and the one finding when you inspect
- the total that was brought back or sent back at dusk, but not by whom
- what the beans need, which goes by the whole season's fog

Two seasons that agree in those look the same to you, whatever differs underneath. So a verdict, its
payment, sending water and the cups accounted for tell you nothing more that morning. A manner goes by
the family and its trust alone, and an answer doesn't depend on older water in the cellar. Trust does
follow the truth of a verdict, so the next day's manners and jars are a fair clue. There's no chronicle
until the season is over, though nothing stops you from playing the same village twice.

The proof covers what the rules tell the screen, and package.stet has the compiler refuse a view that
asks for more. Five files are exempt, and could play ahead: game.stet, and dealer.stet, diary.stet,
rivals.stet and chronicle.stet in rules/. That they leak nothing is only tested. For each of the twelve
days, sealed.tests plays two villages that tell the keeper the same but differ underneath, and compares
their screens.

**The chronicle tells what really happened.**

- No move alters what happened in a night, or the record of an earlier morning.
- The chronicle lists every short jar and no full one. Each has your verdict, the outcome that fits it
  and the truth, and causes that add up to exactly what's missing.
- A jar is "Knowingly pardoned" only if you searched its cellar that morning, and "Fooled you" only if
  you didn't. A search never changes what a verdict does to trust.
- The cellars listed for a morning are just those that held water at dawn.
- It records what became of your water at each jar that was sent some, and at no other.

**You can make every move that the rules allow, and no other.**

- A short jar that's waiting can be judged either way, and asked about or inspected while there are
  hours for it. No jar is asked about twice, judged twice or inspected twice for the same thing.
- Any short jar can be sent water while there's an hour, the tank has 3 cups and none has been sent that
  morning.
- The day can end once no jar is waiting.
- A move that isn't allowed changes nothing, and no move changes the weather or the luck to come.

### What's only tested

- **Everything on the screen:** that a button plays its own move, the words, the figures, the canvas,
  the keyboard and a phone's layout. That includes whether the desk, the drawn jar and the note under
  "Before" show the same cups accounted for. No real screen reader has been tried. Tests check that no
  word is hidden from one once a season has begun, that each move's button is described by the hours
  and the small print that it shows, and that the line of cups accounted for is marked to be read out.
- **That a second press plays no move you didn't choose.** Tests press twice on eight screens, at three
  sizes, with a mouse or an emulated finger.
- **The amounts:** how much a gap, a tear or a spill takes, how long a tear lasts, the exact fine, the
  size of each change in trust, the harvest, and the odds behind the hints about fog and wind.
- **How people react:** which answer a household picks, and what the neighbors make of a verdict on the
  guilty.
- **The rest of the chronicle:** the tallies, the charts, the register's note of older water, the
  keeper's legacy and the two other keepers.
- **Saving,** also with two tabs at once. That a saved season replays as it always has is tested by two
  checksums over all 9,999 villages. One dates from before the kitchen and sending water, and the other
  has both.
- **The game's balance:** a keeper who pays attention does better, on average, than one who always
  excuses or always accuses.

No proof says that a call returns. Arithmetic, indexes and ranges, such as a trust from 0 to 100, are
checked at run time wherever the compiler can't prove them.

## Where things are

| In site/src | |
|-|-|
| rules/ | The game and its claims, with no vars or views. Start at season.stet. promises.stet says what each move does, and secrecy.stet proves what stays sealed. twins.tests makes the villages for sealed.tests |
| game.stet | The page's state: the saved diary of moves, and who is being heard |
| presses.stet | Stops a second click or tap from playing a move that has just come under it |
| scene/ | The canvas. picture.stet says what's to be shown, and painter.stet draws it |
| views/ | The desk, the dialogs and the chronicle |
| words/ | What the villagers and the chronicler say |

The page uses Stet's look, icons, dialog, tabs, tooltips and data table. It leaves out toasts, since
the morning's news has to stay in view while you judge, and shortcuts, since a verdict can't be
undone and shouldn't be one stray key away. The small tallies and comparison in the chronicle are
figures with nothing to sort, and the notes under "Before" are sentences, so they aren't data tables.
