# When Is Noon

When Is Noon is a game in a web page. Every village in a valley keeps its own noon, and each clock
keeper nudges the hands toward noon on hearing another bell. You have one tower, and one ring a day.
Bring all the noons within 30 minutes of each other by Sunday night, allowing for the time that your
sound takes to arrive. There are a hundred valleys to win.

## Running it

Run this, and open http://127.0.0.1:8080.

    stet run --watch

The game is written in Stet, whose pages are experimental, and it has only been tried in Chromium.

## Winning Three Steeples

Three Steeples is the first valley, at http://127.0.0.1:8080/?valley=1. Its noons begin at 11:40,
12:50 and 17:00. Press **Start the week**, and the clock runs at an hour a second. Then ring once on
each of three days:

| Day | Ring at any time from |
|-|-|
| Monday | 09:40 to 09:49 |
| Tuesday | 06:40 to 06:49 |
| Wednesday | 03:40 to 03:49 |

To hit a time, press **P** to pause an hour or two before it, and press **→** to step ten minutes at a
time until the clock is in that span. Then press **Space**, which rings the bell and sets the clock
going again. When Wednesday ends, the page says "The valley agrees", and you have three stars.

## The rules

### The bells

Every bell sounds like noon. Your bell moves a clock halfway to its nearer noon, and a village's bell,
which rings at that village's own noon, moves it a quarter of the way. From six in the evening to six
in the morning, by their own clock, keepers are drowsy. The nudge then fades to nothing at midnight,
when neither noon is the nearer.

A keeper does nothing until a sound arrives, and no sound crosses a ridge. A ring that you don't use
is gone at the end of its day.

The noons are measured at each midnight. You win on the first night that they're all within 30
minutes, and otherwise you lose at the end of Sunday. A win in the valley's par earns three stars, one
a day later earns two, and any other earns one. The top of the page gives the par, and your best once
you've won.

A sound that arrives at 24:00 exactly counts that night, and one that's still on its way doesn't, so a
late ring can single out the near villages. The others hear it the next morning, or never if the week
has ended. A win stands even with a ring in the air that would have undone it.

### The controls

**Space**, the gold button and the tower all ring. **P** pauses and resumes, **→** steps ten minutes,
and **H** hurries to midnight. Start over and choosing another valley end the week at once, without
asking. Choosing the valley that's already open leaves its week as it is.

The help, the list of valleys and the grid keep the keys to themselves while they're open. Opening one
before a week or after it changes nothing.

If Tab or Shift+Tab brought the focus to a button, Space presses that button once, as Enter does, so it
rings only on the bell's. After a click or a tap, or with the focus on no button, Space rings and leaves
the button alone. P, H and → work from any button, and don't change how it was reached. Nor does opening
and closing the help or the list, which gives the focus back to its button. Before a week and after it,
Space presses whichever button has the focus.

### The pictures

The **map** shows the rings of sound, and how long yours takes to reach each village. Each nudge gets a
tag such as "55m later", which is as large as the villages' names, and goes where it covers no label,
steeple or other tag. If a village has no such place left, its older tags are left out, and its newest
goes where it covers the least.

The **dial** shows each noon, when a ring would land, and where that would leave the noon tonight. It
marks no landing after Sunday's midnight, and none once the week is over. When a ring would be too late
for some village, the forecast says that they won't hear it "until tomorrow", or on Sunday "in time".

The **chart** shows each noon's drift through the week. **Close-up** fits it to yesterday and today, or
to Monday alone, names those days along its foot, and sets the days' log apart in a box. Its band is 30
minutes high and stands on the earliest noon, so the noons are close enough when they're all in it. The
dotted lines of a ring that would leave them further apart than silence may run off its edge. The
switch stays as you set it from one week to the next, until a reload.

If the browser resets its graphics, all three are painted again with nothing pressed.

### The hundred valleys

The first seven were drawn by hand, and the rest were found by a search. Each of those has three to
seven villages, and a ridge that hides some bell from some village. Every village hears the tower,
directly or through others, and the hint names each that can't hear it directly. Par is 3 to 6 days,
and never falls from valley 8 to valley 100. Silence doesn't win. Ringing each day at the quarter hour
with the lowest "Ring now", and the earliest on a tie, doesn't make par, though a later tie or a time in
between may.

The list has the first seven and **More valleys**, which opens a grid of all hundred. None is locked.
In the grid, Tab, the arrows, Home and End move about, typing a number goes to that valley, and Enter or
Space chooses it.

Choosing a valley, or beginning another week in it, puts `?valley=42` in the address without adding to
the history, and that address opens the valley. With no number and no kept week, the page opens the
first unwon valley, or Three Steeples if all are won. Anything but the digits of a number from 1 to 100
opens that valley too, and says "There's no such valley" until you start the week, start over or choose
a valley. Each of those puts a real number in the address, so that a reload finds the week.

### Show me how

After a lost week, or a win slower than par, **Show me how** plays a week that wins in par, marked
"Watching". It starts at once and rings by itself, on the same quarter hours at any pace. You can pause,
step and hurry it, but you can't ring. It ends with its ring times in the days' log, and **Your turn**.

### The week that's kept

The browser keeps one week. Starting or playing on in any tab makes that tab's week the kept one, and
showing, hiding, closing or reloading a paused tab doesn't. Start over, choosing another valley and the
week's end forget it, but only if no other tab has played since this one last played it or brought it
back.

The kept week comes back when you open the page at its valley's number or with no number, and when you
go to its valley from another by the list, the grid or Next valley. It makes no sound, and says "Your
week was kept" until the clock moves again. A paused week comes back at that very minute. A running one
may be up to ten minutes earlier, but is never before its last ring or its last midnight.

Back and Forward bring it back as a reload would, if the page had a week under way in its valley.
Otherwise, or if that week was being watched, there's no message, and the valley may wait to start.

Start over, Play again, Try again, Show me how and Your turn always begin afresh. Any other address
opens as if nothing were kept, and nothing that you do there touches the kept week until you start a new
one or bring it back. If the browser won't keep the week, or what it kept isn't a week that could be
under way, the page also opens as if nothing were kept, and says nothing.

### What must always hold

- Every valley can be won in its par. Ringing at the times that were shown gives the same noons each
  night, and three stars.
- The browser saves your best win in each valley. No saved stars are lost, even if the kept week is
  damaged.
- Watching earns no stars and saves nothing, so a watched week isn't kept.
- No time passes by itself while the help, the list or the grid is open, or the page is out of view, or
  after a week comes back. Each of those pauses the week, whether it's running, hurrying or watched,
  until you resume, hurry or ring.
- The kept week is replaced only when you start or play another, and forgotten only when you give up or
  finish that very week, unless the browser won't keep it.
- However a week comes back, its spent rings stay spent, and the same ring times give the same noons
  each night, and the same stars.

### Limits

- A browser that's killed may lose its last saves.
- Two windows that run side by side take turns at being kept.
- A paused tab may go on saying "Your week was kept" after another has played.
- A page that's waiting to start doesn't notice a week that's kept later, and starting there replaces it.
- When the noons are far apart, the chart's dotted lines may part though the ring brings the noons
  closer, so trust "Ring now".
- A step is always ten minutes, so it may not land on a time that "Show me how" gave.
- A phone is meant to be held upright.

## What's proved, and what's only tested

    stet prove
    stet test --scripts    # needs Node 22.15 or later, Python 3.10 or later, and Chromium

### Proved

These hold for any valley and any play. They're about what the rules work out, and that the page shows
it is only tested. No rule is left to a check at run time.

- A ridge blocks just the paths that cross it or touch it, in both directions, and sound takes as long
  either way.
- Every peal is heeded once by each other village that no ridge hides, in the minute that it arrives,
  unless the week ends first. No clock moves at any other time.
- Each nudge has the direction and size given above, rounded down to a minute. A village's noon is its
  first noon plus its nudges, and its bell rings just then.
- A week that's being played accepts a ring just when that day has had none. Nothing takes back a ring
  or a minute, though coming back to a week goes to where it was last kept.
- Nights are measured, weeks are won and lost, and stars are counted as given above.
- Only a week that you've won yourself is recorded. Recording it keeps the valley's better result, and
  leaves the others alone.
- A week that's under way comes back unchanged from its bookmark, which is its valley, ring times and
  minute. A damaged bookmark brings back nothing, or else another week that could be under way.
- A watched or finished week is never kept. Keeping, forgetting and bringing back never write to the
  stars.
- A watched week refuses your ring and stays watched. While it lasts, it rings at just its valley's
  times.
- A village's line on the chart runs from its first noon to its present one, with a step for just each
  of its nudges. Each axis has room for its days' lines and one forecast's, and a close-up's for its
  band, which holds all the noons just when they're within 30 minutes.
- The digits of a number from 1 to 100 name that valley, and no other text names any.
- The outline that cuts off a ring on the map holds just the places that the ridge hides, unless the
  ridge is exactly in line with the bell.
- The dial has each landing that a ring now would make in time, and none that's too late.

The compiler also checks the claims in site/src/app.stet, which cover every handler and task:

- Only the rope, the tower and the keys spend a ring, and only the toolbar and a result begin a week.
- Time passes only with the frames or a step, and only its passing records a win.
- Only opening the page, coming back to it and going to a valley bring back a week.

Only session.stet can assign to the week that's being played. No claim would stop a new function there
from putting back an old one.

### Only tested

Every other rule is only tested, including how fast sound is, when a week is kept, forgotten and brought
back, that each win reaches the browser's storage, and what each button and key does.

- All hundred valleys are played by their ways and in silence, and the example above at every minute of
  its spans. Par is the best that a search of quarter hours found, so it may be beaten.
- No valley is another mirrored or retimed, or has a building on a mountain or in the lake. An unheard
  ring misses a village's buildings, and a heard one crosses its whole steeple.
- Two tabs make random moves against a plain model. Chromium holds on to the page for Back there, so a
  Back that loads it again was tried by hand. No test covers a browser that's killed.
- No button but the bell or the tower spends a ring, and no frame moves the clock more than 15 minutes
  at the usual pace.
- The pictures are read back at chosen pixels, and the map's rings in ten valleys. That covers the
  dial's other landings, a close-up's choice of days and forecast, and drawing close noons close
  together. That tags stay clear is tested in every valley, by an estimate of the labels' sizes.
- The scripts in test/ reset Chromium's real graphics, and check the tower's real samples. The other
  bells are tested against a fake speaker, and no person has listened to them.
- From 320 to 1380 pixels wide, labels and logs don't overlap, a close-up's days are under their own
  halves, no button moves when "Your week was kept" goes, and a result's buttons avoid the week's places.
  The labels of valleys 8 to 100 are tried at three widths, which include the most crowded.

A valley opens within a second, which was only measured by hand.

## The code

The rules are in site/src/rules, and the pictures are in site/src/paint. In site/src, game.stet has the
player's moves, pace.stet has how fast time passes, and kept.stet has when a week is kept, forgotten and
brought back.

The search that found valleys 8 to 100 is in survey/, and takes about half an hour on four cores. The
page only holds what it printed, in site/src/rules/atlas.jsonl. Don't replace that file, since stars are
saved for its valleys, and a change to the search or to the map's sizes finds others.

    stet test survey
    stet build survey/main.stet -o tmp/survey && tmp/survey > tmp/atlas.jsonl

The page uses the starter's look, and Stet's icons, dialog, menus, tooltips, shortcuts, list_keys and
data_table. It leaves out tabs, since seven valleys' names don't fit in one row, and toasts, since its
messages have to stay until the player acts. The grid isn't a data_table, since it's a hundred buttons
and has no rows of fields. Close-up isn't zoomable, since it fits the axes anew and doesn't enlarge a
picture. There's no part for charts, so the chart is drawn here. The kept week isn't in a storage slot,
since no tab should follow another's week, and a forgotten one should leave nothing behind.
