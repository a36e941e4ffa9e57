# Reviews

## 2027-01-08, at e209c3d

I drove the built page in headless Chromium. The rules held up, and both bugs are in keeping the week.

- **The rules.** A model that I wrote apart from the code agreed with the page's noons, log and forecast
  in 199 random kept weeks, across all hundred valleys, with rings at 00:00, at 23:59 and on their way
  at midnight. Each valley's way, brought back at its last minute, won three stars.
- **The controls.** 1,800 random keys, clicks and reloads spent no stray ring, let no time pass under a
  popup, and always left a paused week kept at its minute. I also tried double taps, a held Space and
  a watched week.
- **Storage and addresses.** I tried storage that's refused or full, damaged stars, odd addresses, two
  tabs, Back and a killed browser.

### Bugs

**1. A tab that was left running overwrites a later week, with nothing pressed.**

- Input: open `?valley=100` and start the week. At about 01:00, open a second tab with no number,
  leaving the first hidden and unpaused. The second says "Your week was kept". Play on there to
  Saturday 06:00, with five rings, and pause. Close that tab, so that the first comes into view. Reload.
- Right: Saturday 06:00, with its five rings. README.md says that "the kept week is the one that was
  last played", and nothing was pressed in the first tab after its start.
- Seen: the first tab's clock ran on by itself, and within half a second its week was the kept one. The
  reload gave Monday 01:50 with no rings, and "Your week was kept". The five days can't be got back.
- It happens across valleys too. With Three Steeples running in a hidden tab, and valley 100 paused in
  another, look at the first for 0.4 seconds and reload the second. Valley 100 is waiting to start.

**2. Coming back by the browser's Back button doesn't pause the week.**

- Input: start Three Steeples. At 01:00, with the clock running, go to another page in the same tab.
  Wait five seconds, and press Back.
- Right: paused between 00:50 and 01:00, with "Your week was kept". The help says "Reload or leave,
  and this browser brings it back paused", and README.md and the ticket say so of opening the page.
- Seen: the clock was running, with no message. Left for 24 seconds, it was Tuesday and Monday's ring
  was gone.
- It can lose a week too. Start valley 42, and leave it running to open `?valley=6`. Start that, ring
  and pause. Press Back, and open `?valley=6` again. Valley 42 ran on and became the kept week, so the
  Night Bell is waiting to start, though no new week was started after it.

**3. README.md said that taking each day's lowest "Ring now" doesn't make par, and it can.** In valley
68, the lowest of each day's ten-minute steps include 11:00, 16:20 and 22:50. Those win in 3 days, and
par is 5. In valleys 12 and 28, even the earliest of the lowest steps makes par. By my model, some
choice among tied quarter hours makes par in at least 31 of the 93. The ticket asked only about the
earliest of the lowest quarter hours, and the valleys are to stay, so the next commit corrects README.md
and leaves nothing to fix.

### For the owner to decide

README.md names or allows each of these, and each lost a week when I tried it.

- **Should leaving an old tab erase a later week in the same valley?** Pause valley 100 on Monday in one
  tab, and have it on Saturday in a second. Choose Three Dales in the first, and reload the second. The
  Saturday week is gone, though the week that was given up was Monday's.
- **Should choosing the kept week's valley bring it back?** With valley 42 kept on Wednesday, open
  `?valley=6` and choose 42 in the grid. It waits to start, with no sign that a week is kept, and "Start
  the week" replaces Wednesday. A reload there would have brought it back.
- **Should a week outlast a browser that's killed?** I paused on Tuesday, in a week that was a few
  seconds old, and killed Chromium. It opened with nothing kept.

## 2027-01-08, a second look, at 877a975

I drove the built page in headless Chromium, and looked where the review above didn't: the pictures, the
sound, the hints and other screens. I found one small bug, which loses no data. The code hasn't changed
since that review, so I left its bugs 1 and 2 as open, and didn't try them again.

- **The pictures.** I recorded what's painted in 200 random weeks, two in each valley. The chart's steps
  and ends, with and without Close-up, the dial's noons, hollow circles and diamonds, and the tags' words
  all agreed with a model of my own.
- **The hints.** All 93 that the search wrote are true by that model. "Lowest" is among quarter hours.
- **The sound.** In valley 100's last evening and its win, each village struck its own note at its noon.
  The real samples peaked at 0.36 of full scale. Mute and Unmute worked. I couldn't listen.
- **The controls.** No ring or week was lost to a double click or tap on "More valleys" or a Close, at
  eight sizes of screen. Nor was one lost by closing a popup with a click over the bell.
- **The stars.** Wins in two tabs, one of them frozen meanwhile, were both saved. With storage full, a win
  says that it couldn't be saved.
- **Other devices.** With the processor six times slower, the clock kept its pace, at 7 frames a second.
  With large letters and forced colors, the figures and buttons can still be read.

### Bugs

**1. The pictures go blank when the browser resets its graphics, and the ridges don't come back.**

- Input: start Three Steeples and pause. Have the browser lose and restore its canvases, as it does when
  its graphics process restarts. I started Chromium with `--enable-gpu --use-angle=swiftshader
  --ignore-gpu-blocklist --enable-gpu-rasterization`, and sent it the DevTools command
  `Browser.crashGpuProcess`. I forced this, and don't know how often a player would meet it.
- Right: the map, the dial and the chart as they were, since the page is still running and the browser
  has given its canvases back. The player aims by them, and the ridges show why a bell isn't heard.
- Seen: all were still blank eight seconds later, with only the labels on a plain green map. On Resume,
  the villages, the dial and the chart came back. The ridges and the rest of the land didn't, even after
  Start over. A reload brought them back. Valley 100 went blank in the same way.

### For the owner to decide

- **Should the dotted lines part when a ring would bring the noons closer?** In valley 31 on Monday at
  13:00, the noons are 12h 12m apart and "Ring now" is 8h 26m. The dotted lines fan out, and end 17h 52m
  apart. Each ends at the right hour, and the dial is right, but the chart makes a good ring look bad.
  It's the ring that "Show me how" gives. By my model, 16 of the hundred ways have a ring whose lines end
  further apart than the noons will.
- **Should a player be able to step to the times that were shown?** 95 of the ways have a ring at :15 or
  :45. A step is ten minutes from wherever the clock stopped, so getting there takes a pause on a minute
  that ends in 5, and a minute lasts 17 ms. Five minutes early or late is nearly always good enough, but
  not in valley 37. Its way is 16:45, 20:45, 21:15 and 22:00. With 16:40, 20:40, 21:10 and 22:00, Thursday
  ends 33m apart and misses par. By my model, rounding down also misses par in 48, 53 and 68, and rounding
  up does in 27 and 75.
- **Should the game fit a phone that's on its side?** At 844 by 390, the map is taller than the screen.
  The page opens scrolled down to "Start the week", and the week then runs with nearly all of the map and
  the dial out of sight. The map and the bell's button can't be seen together.
