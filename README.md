# When Is Noon

A game in a web page. Every village in a valley keeps its own noon, and each clock keeper nudges the
hands on hearing another bell. You have one tower, and one ring a day. Bring all the noons within
30 minutes of each other by Sunday night, allowing for the time that your sound takes to arrive.
There are a hundred valleys, and the browser keeps your best result in each, and the week that
you're playing.

It's written in Stet, whose pages are experimental, and has only been tried in Chromium.

    stet run --watch       # serves it at http://127.0.0.1:8080
    stet prove
    stet test --scripts    # needs Node 22.15 or later, Python 3.10 or later, and Chromium

The search that found valleys 8 to 100 is in survey/. The page only holds what it printed, in
site/src/rules/atlas.jsonl. It takes about half an hour on four cores. A change to it, or to the
map's sizes, finds other valleys. The hundred stay as they are, since stars are saved for them, so
don't replace that file.

    stet test survey
    stet build survey/main.stet -o tmp/survey && tmp/survey > tmp/atlas.jsonl

## How to play

A day lasts 24 seconds. Press **Space**, the gold button or the tower to ring. **P** pauses, **→**
steps ten minutes, and **H** hurries to midnight, which is when the noons are measured.

If Tab or Shift+Tab brought the focus to a button, Space presses that button once, as Enter does, so
it rings only on the bell's. After a click or a tap, or with the focus on no button, Space rings and
leaves the button alone. P, H and → work from any button, and don't change how it was reached. Nor
does opening and closing the help or the list of valleys, which gives the focus back to its button.
Before a week and after it there's nothing to ring, and Space presses whichever button has the focus.

Opening the help or the list of valleys pauses the week, and no time passes by itself while either is
open. Closing it, or choosing the valley that's being played, leaves the week paused until you resume,
hurry or ring. Before a week and after it, opening one changes nothing. Both keep the keys to
themselves while they're open.

- The **map** shows the rings of sound, and how long yours takes to reach each village.
- The **dial** shows each noon, when a ring would land, and where that would leave the noon tonight.
- The **chart** shows each noon's drift through the week.

Your bell moves a clock halfway to noon, and a village's bell moves it a quarter of the way. From six
in the evening to six in the morning, by their own clock, keepers are drowsy: the nudge fades to
nothing at midnight, when neither noon is the nearer. A win in par earns three stars, and one a day
later earns two.

Sound that's still on its way at midnight doesn't count that night, so a late ring can single out the
near villages. It's heard the next morning, or never if the week has ended. A win stands even with a
ring in the air that would have undone it. The dial marks no landing after Sunday's midnight, and none
once the week is over. One at 24:00 exactly is heard. When a ring would be too late for some village,
the forecast says that they won't hear it "until tomorrow", or on Sunday "in time".

Start over and choosing another valley end the week at once, without asking.

A week whose page goes out of view pauses, whether it's running, hurrying or watched, and stays paused
until you move it on. Showing, hiding, closing or reloading a paused tab never changes the kept week.

### The week that's kept

The browser keeps the week that you're playing, and only that one. Opening the page at its valley's
number, or with no number, brings it back paused and without a sound. So does going to its valley from
another, by the list, the grid or Next valley. It says "Your week was kept" until the clock moves again.
A paused week comes back at that very minute. A running one may be up to ten minutes earlier, but is
never before its last ring or its last midnight. Start over, Play again, Try again, Show me how and Your
turn always begin afresh, and choosing the valley that's already open leaves its week as it is.

Any other address opens as if nothing were kept, and nothing that you do there touches the kept week
until you start a new one or bring it back. After Back or Forward, a week that was under way is paused.
If the kept week is in its valley, the page shows that one, as a reload would, and says "Your week was
kept". Otherwise, or if it was being watched, there's no message, and the valley may wait to start.

Starting or playing on in any tab makes its week the kept one. Start over, choosing another valley and
the week's end forget it, but only if no other tab has played since this one last played it or brought
it back. A week that's watched isn't kept. If the browser won't keep the week, or what it kept isn't a
week that could be under way, the page opens as if nothing were kept, and says nothing.

These must always hold:

- The kept week is replaced only when you start or play another, and forgotten only when you give up or
  finish that very week, unless the browser won't keep it.
- No time passes in a week that's out of view, or after it comes back until you move it on.
- However a week comes back, its spent rings stay spent, and the same ring times give the same noons
  each night, and the same stars.
- Stars that are already saved are kept, even if the kept week is damaged.

### The hundred valleys

The first seven were drawn by hand, and the rest were found by a search. Each of those has three to
seven villages and a ridge that hides some bell from some village. Every village hears the tower,
directly or through others, and the hint names each that can't hear it directly. Par is 3 to 6 days,
and never falls from valley 8 to valley 100. Silence doesn't win. Ringing each day at the quarter hour
with the lowest "Ring now", and the earliest on a tie, doesn't make par, though a later tie or a time in
between may. The top of the page gives the valley's par, and your best once you've won.

The list has the seven and **More valleys**, which opens a grid of all hundred and pauses the week as
the list does. None is locked. In the grid, Tab, the arrows, Home and End move about, typing a number
goes to that valley, and Enter or Space chooses it.

Choosing a valley, or beginning another week in it, puts `?valley=42` in the address without adding to
the history, and that address opens the valley. With no number and no kept week, the page opens the
first unwon valley, or Three Steeples if all are won. Anything but the digits of a number from 1 to 100
opens that valley too, and says "There's no such valley" until you start the week, start over or choose
a valley. Each of those puts a real number in the address, so that a reload finds the week.

### Show me how

After a lost week, or a win slower than par, **Show me how** plays a week that wins in par, marked
"Watching". It starts at once and rings by itself, on the same quarter hours at any pace. You can
pause, step and hurry it, but not ring. It ends with its ring times in the days' log, and **Your turn**.
Start over or another valley ends it at once.

These must always hold:

- Every valley can be won in its par. Ringing at the times that were shown gives the same noons each
  night, and three stars.
- Watching never changes your stars, and saves nothing.
- The first seven valleys play as they always have, and stars that are already saved are kept.

### Reading the chart and the map

**Close-up** fits the chart to yesterday and today, or to Monday alone. Its band is 30 minutes high and
stands on the earliest noon, so the noons are close enough when they're all in it. The dotted lines of a
ring that would leave them further apart than silence may run off its edge. Its days are named along
its foot, and the days' log is set apart in a box, so that it isn't taken for the axis. The switch stays
as it is from one week to the next, until a reload.

A tag such as "55m later" is as large as the villages' names, and goes where it covers no label,
steeple or other tag. If a village has no such place left, its older tags are left out, and its newest
goes where it covers the least.

If the browser resets its graphics, the map, the dial and the chart are painted again as they were, with
nothing pressed.

### Limits

- A browser that's killed may lose its last saves.
- Two windows that run side by side take turns at being kept.
- A paused tab may go on saying "Your week was kept" after another has played.
- A page that's waiting to start doesn't notice a week that's kept later, and starting there replaces it.
- When the noons are far apart, the chart's dotted lines may part though the ring brings the noons
  closer, so trust "Ring now".
- A step is always ten minutes, so it may not land on a time that "Show me how" gave.
- A phone is meant to be held upright.

## The rules, and how they're kept

The rules are in site/src/rules, and the pictures in site/src/paint.

These are **proved**, for any valley and any play. The proofs are about what the rules work out. That the
page shows it, and that each button and key does the right thing, is only tested.

- A ridge blocks just the paths that cross it or touch it, anywhere on the map. So it blocks the
  same pairs in both directions, and sound takes as long either way.
- Every peal is heeded once by each other village that no ridge hides, in the first minute that its
  sound has spread that far, unless the week ends first. No clock moves at any other time, or by the
  act of ringing.
- Each nudge is toward the nearer noon, never past it, and of just the size given above for the bell
  that was heard, rounded down to a minute. A village's noon is its first noon plus its nudges.
- A village's bell rings just when its own clock comes round to noon.
- The tower is never rung twice in a day, however many days it was silent. Until the week is over, a
  ring is accepted whenever that day has had none, unless the week is being watched. Nothing that's
  done to a week takes back a ring or a minute, though coming back to it goes to where it was last kept.
- A week is kept as a bookmark: its valley, its ring times and its minute. The bookmark of a week that's
  under way brings back that very week, so it goes on to the same noons and stars. That the browser
  holds the bookmark of the week that you last played isn't proved: see the tests below.
- A damaged bookmark never brings back a week that's over, or one that couldn't have been played. If
  its numbers were changed to those of another possible week, it brings back that one.
- A watched or finished week is never kept. Keeping, forgetting and bringing back a week never write to
  the stars.
- A watched week refuses your ring and stays watched. While it lasts, its tower rings at each of the
  times that "Show me how" has for that valley, and at no others. That the button begins such a week is
  only tested.
- The noons are measured at each midnight, and every night's spread is kept. A week is won on the
  first night that they're all within 30 minutes, and otherwise lost at the end of Sunday.
- Only a week that you've won is recorded as a win, and never a watched one. A win's days are the days
  that were played, and the stars for that many days are as given above. Adding a result keeps the
  valley's better one, and leaves the other valleys' alone. That every win is recorded, with those days,
  and reaches the browser's storage, is only tested.
- A village's solid line on the chart runs from its first noon to its present one, with a step for each
  of its nudges and no others. The chart's axis has room for all the solid lines and the dotted ones.
- A close-up's band is 30 minutes high, and holds all the present noons just when they're within 30
  minutes. Its axis has room for the band, the solid lines of its days, and the dotted lines of one
  forecast. Which days and which forecast are only tested.
- The digits of a number from 1 to 100 name that valley, and no other text names any.
  Reading and writing the address are only tested.
- The outline that cuts off a ring on the map holds just the places that the ridge hides from that
  bell. A ridge that's exactly in line with the bell gets no outline, so the tests below cover those.
- The dial has no landing after Sunday's midnight, and none once the week is over. It has each that a
  ring now would make by that midnight. That it has those of a ring that's already on its way, and no
  false ones, is only tested.

The **compiler checks** these of every handler and task, by the claims in site/src/app.stet:

- The week that's being played is a `Play`, which can only be rung, moved on a minute, begun again or
  replaced by the kept one. Each of those has one function in session.stet and one caller in game.stet,
  apart from the week that the page opens with. After that, only going to a valley and the page's own
  coming and going can bring back a bookmark.
- Only the passing of a minute can record a win, so opening the page can't.
- Only the rope, the tower and the keys can spend a ring. Only the toolbar and a week's result can
  start another week. Time passes only with the frames, or by a step from the buttons or the keys.

Only session.stet can assign to the `Play` that counts, and its ring and tick are proved to take
nothing back. No claim would stop a new function in that file from putting back an old one.

These are **only tested**:

- How fast sound is. The claims read that from the code.
- That each valley's way wins in par, that ringing at its times gives the same noons each night and
  three stars, and that no valley comes together if you stay silent. All hundred are played through.
  Par is the best that a search of quarter hours found, so it may be beaten.
- All that "The hundred valleys" says of valleys 8 to 100, in each of them, and that none is another
  mirrored or retimed. In all hundred, no building is on a mountain or in the lake.
- When a week is kept and forgotten, what brings it back, that it comes back paused and silent, its
  message, and that it pauses out of view. That includes storage that's full or damaged. In
  site/src/tabs.tests, two tabs are played, hidden, reloaded, left, gone back to and given up at random,
  and compared with a plain model after each move. Chromium holds on to the page for Back in those
  tests, so a Back that loads it again was tried by hand. No test covers a browser that's killed.
- That the pictures come back after a reset of the graphics. test/reset_the_graphics.py crashes
  Chromium's graphics process under a week that's waiting, paused, running and over.
- Painting the rings. In the first seven valleys and three more, each bell's ring is read back as it
  gets to each village, and has to be seen just where it's then heard. To the rules a village is one
  point, so each of the hundred is also tested to keep an unheard ring off all its buildings, and a
  heard one whole on its steeple.
- Which bell sounds when, on which note, and muting. test/hear_the_tower.py checks the built page's
  real samples, for the tower alone. No person has listened to them.
- The words on the map's tags, and the hours on the chart and the dial, in the first valley, and that
  a tag is as large as a name. That tags stay on the map and clear of the labels and each other is
  tested through every valley's way, by an estimate of the labels' sizes.
- That the chart draws close noons close together, and not a day apart, so that their lines end in the
  close-up's band.
- The forecast and its dotted lines, saving a win, what each button and key does, and the other
  figures and pictures that the page shows. The pictures are read back at chosen pixels.
- That pressing a button other than the bell or the tower never spends a ring. Space is compared with
  Enter on every button that Tab reaches, and tried after clicks, taps and each way of closing the
  help or the list.
- That no time passes by itself while the help, the list of valleys or the grid is open.
- The layout, at widths from 320 to 1380 pixels: that the map's labels and the days' logs don't overlap,
  that a close-up's days are under their own halves, that no button moves when "Your week was kept"
  goes, and that a result's buttons don't appear where the week's were. The labels of valleys 8 to 100
  are tried at three widths, which include the most crowded.

That a valley opens within a second was measured by hand: 0.4 seconds for the page, 0.5 with a kept
week of seven villages at Sunday's last minute, and at most 0.2 to go from one valley to another, even
to that week.

No rule is left to a check at run time.

## Stet's parts

The page uses the starter's look, icons, dialog, menus, tooltips, shortcuts, list_keys and data_table.
It leaves out tabs, since seven valleys' names don't fit in one row, and toasts, since a week's result
and "There's no such valley" have to stay until the player has chosen what to do next, and "Your
week was kept" until the clock moves. The grid isn't a data_table, since it's a hundred buttons and has
no rows of fields. Close-up isn't zoomable, since it fits the axes anew and doesn't enlarge a picture.
There's no part for charts, so that's drawn here. The kept week isn't in a storage slot, since no tab
should follow another's week, and a forgotten one should leave nothing behind.
