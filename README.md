# Keeper of the Fog Nets

A game of judgment in a village that harvests fog. For twelve dry days, six households bring the
night's catch to a common tank, and some jars come short. Was it a dry gap in the fog, a torn net, a
spill, a sick child, or a thief? You find out when the rains come.

    stet run --watch    # play at http://127.0.0.1:8080
    stet test           # needs Node 22.15 or later, and Chromium
    stet prove

It's written in Stet, whose pages are experimental. It has only been tried in Chromium.

## An open question

**How much of a cellar should count toward one morning's jar?** A search finds all that's there, old
or new. To say how much is last night's would tell the keeper a sealed truth, and to count all of it
would often blame a family for cups that a tear or a gap took. So it counts only for the cups that
[can't be older](#whats-accounted-for), which late in a season is often none.

## How to play

- Compare each jar with its chalk mark, the fog over its net, the wind and the village's talk.
- You have five hours a morning. **Ask** (1 hour) and you may be lied to. **Inspect** (2 hours) the
  fog gauge, the net, the path, the cellar or the kitchen, and you learn the truth about that alone.
  Inspecting a torn net mends it. The kitchen shows that morning's hardship and the extra cups drunk
  for it, even 0, or else that there's none. It moves no trust, and isn't a search.
- Once you've inspected a jar, a line under its shortfall says how many of the missing cups are
  **accounted for**, and how many are unexplained. See below.
- **Excuse** or **accuse** every short jar. The household and those next door grow more open or more
  secretive, which you can see in their faces, shutters and fences.
- **Send water** (1 hour) to a household whose jar is short, at the beans' expense. See below.
- Open **Before** to read what a household said on earlier mornings, what you found and took,
  whether you sent water, and how many cups your inspections left unexplained.
- Keep the beans watered and the village on your side. Then read the chronicle, which draws any
  morning again as it really was, and shows how two other keepers would have fared.

At dawn the keyboard's focus goes to the desk, unless it's on something else that outlasts the night,
such as the handbook.

The season is saved in the browser as you go. If a tab has missed what another one saved, your next
move there only brings it up to date. A village's number always deals the same nights.

### What's accounted for

After your first inspection of a jar, its desk says "6 accounted for, 4 unexplained.", or "All 10
accounted for." The two figures add up to the shortfall. The line costs no hour, and stays until the
day ends. Nothing that's said accounts for a cup, and that morning's verdict, what you take and the
water that you send don't change it. The same cups are drawn into the jar on the hillside, in the
chronicle's colors, and that morning's note under "Before" ends with how many were left.

The gauge, the net, the path and the kitchen account for all the cups that they find. The cellar may
hold older water too, so it accounts only for what it holds **beyond the most that could be left from
before**. That goes by your own notes on the household, and is 0 on the first morning. Each day:

- it becomes what you found in the cellar, or if you didn't search, grows by the unexplained cups
- then it falls by what you took, but not below 0
- and it grows by 3 if you sent water, which they may have hidden

So if a jar was left with 3 cups unexplained on day 1, a cellar of 5 on day 2 accounts for 2. A cup
that's unexplained may still have been hidden, even after a search.

### Sending water

Once a morning in the whole village, you can send 3 cups to a household whose jar is short, before or
after its verdict. They leave the tank at once, so it must have 3. When you can't send, the desk says
why. The jar still needs its verdict, and a pitcher stands at their door that morning.

They get the water at dusk, so it changes none of that morning's answers, findings or verdicts. A
household is **in need** if it had a hardship that morning, thirst included, or if that day's fine
took any of its drinking water. Its cellar and trust count as they stand when you end the day.

| The household | The chronicle's name | The 3 cups are | Its trust | Next door |
|-|-|-|-|-|
| In need, under 6 cups in the cellar | Eased a need | used | +15 | +4 |
| In need, 6 or more | Helped a hoarder | used | +5 | −6 |
| No need, trust 45 or more | Sent back | delivered | 0 | −3 |
| No need, trust under 45 | Went to the cellar | hidden | 0 | −6 |

A household that uses the water isn't thirsty next morning from that day's fine. Cups sent back join
the nameless total that's left by the tank in the dark. Then dusk goes on with the new trust: cellars
are brought back, trust fades, and the beans draw. Only the chronicle says which of the four it was.
Its register has a "Water sent" column if you sent any. The two other keepers send nothing.

## What the owner has settled

1. **An accusation is right whenever the cellar holds water, old or new.** Where it was true only of
   older water, the register adds the cellar as it stood at dawn, as in "4 to a torn net; 3 in the
   cellar from before".
2. **A keeper who saw the water wasn't fooled.** Excusing a household that hid water that night with
   no need is "Knowingly pardoned" if you searched its cellar that same morning, and otherwise "Fooled
   you". The two move trust alike. The trust charts have a key to their dots, and number the days.
3. **"Beans need" goes by the whole season's fog,** the nights to come included. It gives that total
   to within 14 cups, and nothing about any household.
4. **A saved season always replays as it was played.** Only the village and the moves are saved, with
   no version. So no change may alter what a village deals, when a move is allowed, or the cups, trust
   and harvest that come of it. A new kind of move may be added, as the kitchen and sending water were,
   and a season that's already saved can use it from then on.
5. **A cellar is drawn with at most 40 flasks.** Each morning's page in the chronicle says in words
   whose cellars held water at dawn and how many cups, even where the jar was full, or else that all
   were empty.

## The rules that it keeps

What's proved holds for any village and any moves. It's proved of `Season.new` and `Season.play`,
through which every move on the page goes, and of the chronicle that's made from them.

**Every cup collected or sent is delivered, used, spilled or hidden.** It's proved that this balances
for each night, each household's season and the whole village. Apart from the night's catch, a cup
changes hands only as what an accusation demands, as water that you send, or as a cellar that's
brought back at dusk. The tank receives just what households deliver, and no cup leaves it but what
you send and the beans' draw, once an evening. An accusation takes at least a cup, and all that a
search found. Without proof from a search, nobody pays more than they were short, or more than 3 cups.
How much a gap, a tear or a spill takes, and how long a tear lasts, are only tested.

**Every cup that you send leaves the tank once, and that dusk is used, delivered or hidden by the
household that you sent it to.** It's proved that sending takes 1 hour and 3 cups, and changes no
household's water, trust or truth that morning. At dusk that household, and no other, takes in the 3
cups by the row of the table that fits it as it then stands. Cups sent back are in the total that's
left by the tank, and a household that was sent water isn't thirsty from that day's fine. The cups
that have left the tank this way are always those in the households' books, and any still at a door.
That the desk has a reason to give just when a short jar can't be sent water is proved too. Which
reason it gives is only tested.

**A household holds water back only because of its own need and its view of your fairness.** It's
proved that what a household drinks extra and hides each night is one function of its spare water, its
own need and its own trust. The need is the hardship that was dealt to that household, or else thirst
from a fine that its cellar couldn't cover, unless you sent it water. Of that function, it's proved
that a household whose trust is 70 or more hides nothing, that one with no need and no grievance holds
nothing back, and that more trust or less need never makes it hold back more. Whether it brings its
cellar back goes by its trust alone, and it hides your water only if it has no need and its trust is
under 45.

**Trust is a household's view of your fairness.** It's proved that only five things move it: being
asked, having an empty cellar searched, a verdict on that household or one next door, water taken in
there or next door, and fading at dusk toward where it began. No night's weather or luck moves it.
Excusing a household that hid nothing that night raises its trust and lowers nobody's. Accusing one
whose cellar is empty lowers its trust and raises nobody's. A guilty household's trust rises if it's
spared in need or accused without need, and otherwise falls. Water that you send costs trust only next
door to a household that had no need or had a hoard, and wins it only at or next to one in need. Trust
stops at 0 and 100. The size of each change, and what the neighbors make of a verdict on the guilty,
are only tested.

**An inspection always tells the truth about the one thing inspected.** It's proved that the move adds
exactly one finding, about the household and the thing that you chose, that the finding matches what
happened, and that no other jar changes. A search finds exactly what's in the cellar, the kitchen
shows that morning's hardship and the extra cups drunk, no other inspection shows a hardship, and a
net that's been inspected is whole until it tears again. The words and pictures for a finding are only
tested: each of the five things, both found and not found.

**The cups accounted for and unexplained add up to the shortfall, and neither is below 0.** That's
proved of every jar, and so is that no cause is given more cups than it took that night, so older water
never passes for a new theft. The gauge, the net, the path and the kitchen each account for all that
their cause took, and for none until they're inspected. A search accounts for what it finds beyond the
most that could be left from before, which follows the three steps above and is never under what's
really left. Nothing but an inspection changes a jar's figures that morning, and the canvas is given
just the cups that are accounted for. That the desk, the drawn jar and the note show those figures is
only tested, and so is the place where a screen reader would hear the line.

**A household that hid nothing that night never lies when asked.** That's proved of the answer that
the move puts on its jar. It may still refuse to say. Which answer it picks, and the words, are only
tested.

**The truth stays sealed until the rains.** Besides the hours, the tank and your own moves, you
may learn only these:

- each dawn, the sky, and each household's jar, its manner and any hardship that's talked of
- the answer when you ask, and the one finding when you inspect
- the total that was brought back or sent back at dusk, but not by whom
- what the beans need, which goes by the whole season's fog

It's proved that two seasons which agree in those look the same to you, whatever differs underneath.
So a verdict, its payment and sending water tell you nothing that morning, and what became of the
water shows only in those same clues. What's accounted for is worked out from them, and tells you
nothing more. A manner goes by the family and its trust alone, and an answer doesn't depend on what was
hidden on earlier nights. Trust does follow the truth of a verdict, so the next day's manners and jars
are a fair clue. There's no chronicle until the season is over.

That proof stops at what a season gives out. Its deal and households are private, and package.stet has
the compiler refuse a view that calls any other method of it, or deals the village again. Five files
are let through, and could play ahead: game.stet, and dealer.stet, diary.stet, rivals.stet and
chronicle.stet in rules/. That nothing of theirs leaks to the screen is only tested, on each of the
twelve days. sealed.tests plays that night and morning in one pair of made-up villages, which tell the
keeper the same but differ in their gaps, tears, spills, needs, thefts, cellars, trust and nights to
come. Both are sent water that morning and the one before, and take it differently. It compares the
words, the notes under "Before", the layout, the order of the jars, the focus, the elements' classes,
and the canvas at each jar and homestead. None of this stops a player who plays the same village
twice.

**The chronicle tells what really happened.** It's proved that no move alters a morning's truth or an
earlier morning's record, and that the chronicle lists every short jar and no full one. Each has its
verdict, the outcome that fits that verdict and the truth, and causes that add up to exactly what's
missing. No jar is "Fooled you" if its cellar was searched that morning, none is "Knowingly pardoned"
unless it was, and a search never changes what a verdict does to trust. The cellars that are picked
out for a morning's page are just those that held water at dawn. A jar has one of the four names just
if you sent it water, and that's the name that dusk gave it. The words, the register's note of older
water, the tallies, the charts, the keeper's legacy and the two other keepers are only tested.

It's proved too that a move which isn't allowed changes nothing, and that no move changes the weather
or the luck to come. A short jar that's waiting can always be judged either way, and asked about or
inspected while there are hours for it. Any short jar can be sent water while there's an hour, the
tank has 3 cups and none has been sent that morning. When no jar is waiting, the day can end. Nothing
else is ever allowed, and no jar is asked about twice, judged twice or inspected twice for the same
thing.

That a saved season replays as it always has is only tested, by a checksum of one season's cups,
trust and harvest in each of the 9,999 villages. It was taken before water could be sent, so it also
tests that a season with none sent is as it was. A second checksum has kitchens and water in it.

Everything on the screen is only tested: that a button plays its own move, the words, the figures, the
canvas (by reading its pixels), saving and replaying the diary, two tabs at once, the keyboard and a
phone's layout. No real screen reader has been tried, but it's tested that no word is hidden from one
once a season has begun. The odds behind the hints about fog and wind are only tested too, and so is
the game's balance: a keeper who pays attention does better, on average, than one who always excuses
or always accuses.

No proof says that a call returns. Arithmetic, indexes and ranges, such as a trust from 0 to 100, are
checked at run time wherever the compiler can't prove them.

## Where things are

| In site/src | |
|-|-|
| rules/ | The game and its claims, with no vars or views. Start at season.stet. promises.stet says what each move does, and secrecy.stet proves what stays sealed. twins.tests makes the villages for sealed.tests |
| game.stet | The page's state: the saved diary of moves, and who is being heard |
| scene/ | The canvas. picture.stet says what's to be shown, and painter.stet draws it |
| views/ | The desk, the dialogs and the chronicle |
| words/ | What the villagers and the chronicler say |

The page uses Stet's look, icons, dialog, tabs, tooltips and data table. It leaves out toasts, since
the morning's news has to stay in view while you judge, and shortcuts, since a verdict can't be
undone and shouldn't be one stray key away. The small tallies and comparison in the chronicle are
figures with nothing to sort, and the notes under "Before" are sentences, so they aren't data tables.
