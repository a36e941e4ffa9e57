# When Is Noon

A game in a web page. Every village in a valley keeps its own noon, and each clock keeper nudges the
hands on hearing another bell. You have one tower, and one ring a day. Bring all the noons within
30 minutes of each other by Sunday night, allowing for the time that your sound takes to arrive.
There are seven valleys, and the browser keeps your best result in each.

It's written in Stet, whose pages are experimental, and has only been tried in Chromium.

    stet run --watch    # serves it at http://127.0.0.1:8080
    stet prove
    stet test           # needs Node 22.15 or later, and Chromium

## How to play

A day lasts 24 seconds. Press **Space**, the gold button or the tower to ring. **P** pauses, **→**
steps ten minutes, and **H** hurries to midnight, which is when the noons are measured.

- The **map** shows the rings of sound, and how long yours takes to reach each village.
- The **dial** shows each noon, when a ring would land, and where that would leave the noon tonight.
- The **chart** shows each noon's drift through the week.

Your bell moves a clock halfway to noon, and a village's bell moves it a quarter of the way. From six
in the evening to six in the morning, by their own clock, keepers are drowsy: the nudge fades to
nothing at midnight, when neither noon is the nearer. A win in par earns three stars, and one a day
later earns two. Sound that's still in the air at midnight doesn't count toward that night's
measure, so a late ring can single out the near villages. A week that's under way isn't kept after
a reload.

## The rules, and how they're kept

The rules are in site/src/rules, and the pictures in site/src/paint. The page can change a week only
by `Week.ring` and `Week.tick`.

These are **proved**, for any valley and any play:

- A clock is moved only in the minute that some bell's sound gets to its village, after the delay
  for that distance, and by a path that was found clear. Ringing moves no clock by itself.
- The hands move toward the nearer noon, and never past it. One nudge is just the size given above.
- Ridges block the same pairs of places in both directions, and sound takes as long either way.
- The tower is never rung twice in a day, however many days it was silent. Until the week is over, a
  ring is accepted whenever that day has had none.
- A week is won only with every two noons within 30 minutes. It's lost only at the end of Sunday,
  with the noons spread wider than that.

These are **only tested**:

- Measuring a distance, and finding whether a ridge is in a path.
- That every peal is heard once by each village that it can reach, that villages ring at their own
  noons, and that a win comes at the first midnight that earns it.
- That each valley can be won in par, and that none comes together if you stay silent. Par is the
  best that a search found, so it may be beaten.
- The forecast, the stars, the buttons and the keys, and the figures and pictures that the page
  shows. The pictures are read back at chosen pixels.

No test hears the bells, or reads the words that are painted on a canvas.

## Stet's parts

The page uses the starter's look, icons, dialog, menus, tooltips, shortcuts and data_table. It leaves
out tabs, since seven valleys' names don't fit in one row, and toasts, since a week's result has to
stay until the player has chosen what to do next. There's no part for charts, so that's drawn here.
