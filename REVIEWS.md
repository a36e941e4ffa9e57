# Reviews

## 2027-01-08, at e209c3d

I drove the built page in headless Chromium. The rules held up, and both bugs are in keeping the week.

- **The rules.** A model that I wrote apart from the code agreed with the page's noons, log and forecast
  in 199 random kept weeks, across all hundred valleys, with rings at 00:00, at 23:59 and on their way
  at midnight. Each valley's way, brought back at its last minute, won three stars.
- **The controls.** 1,800 random keys, clicks and reloads spent no stray ring, let no time pass under a
  popup, and always left a paused week kept at its minute. I also tried double taps, a held Space and
  a watched week.
- **Storage and addresses.** I tried storage that's refused or full, damaged stars, odd addresses, two
  tabs, Back and a killed browser.

### Bugs

**1. A tab that was left running overwrites a later week, with nothing pressed.**

- Input: open `?valley=100` and start the week. At about 01:00, open a second tab with no number,
  leaving the first hidden and unpaused. The second says "Your week was kept". Play on there to
  Saturday 06:00, with five rings, and pause. Close that tab, so that the first comes into view. Reload.
- Right: Saturday 06:00, with its five rings. README.md says that "the kept week is the one that was
  last played", and nothing was pressed in the first tab after its start.
- Seen: the first tab's clock ran on by itself, and within half a second its week was the kept one. The
  reload gave Monday 01:50 with no rings, and "Your week was kept". The five days can't be got back.
- It happens across valleys too. With Three Steeples running in a hidden tab, and valley 100 paused in
  another, look at the first for 0.4 seconds and reload the second. Valley 100 is waiting to start.

**2. Coming back by the browser's Back button doesn't pause the week.**

- Input: start Three Steeples. At 01:00, with the clock running, go to another page in the same tab.
  Wait five seconds, and press Back.
- Right: paused between 00:50 and 01:00, with "Your week was kept". The help says "Reload or leave,
  and this browser brings it back paused", and README.md and the ticket say so of opening the page.
- Seen: the clock was running, with no message. Left for 24 seconds, it was Tuesday and Monday's ring
  was gone.
- It can lose a week too. Start valley 42, and leave it running to open `?valley=6`. Start that, ring
  and pause. Press Back, and open `?valley=6` again. Valley 42 ran on and became the kept week, so the
  Night Bell is waiting to start, though no new week was started after it.

**3. README.md said that taking each day's lowest "Ring now" doesn't make par, and it can.** In valley
68, the lowest of each day's ten-minute steps include 11:00, 16:20 and 22:50. Those win in 3 days, and
par is 5. In valleys 12 and 28, even the earliest of the lowest steps makes par. By my model, some
choice among tied quarter hours makes par in at least 31 of the 93. The ticket asked only about the
earliest of the lowest quarter hours, and the valleys are to stay, so the next commit corrects README.md
and leaves nothing to fix.

### For the owner to decide

README.md names or allows each of these, and each lost a week when I tried it.

- **Should leaving an old tab erase a later week in the same valley?** Pause valley 100 on Monday in one
  tab, and have it on Saturday in a second. Choose Three Dales in the first, and reload the second. The
  Saturday week is gone, though the week that was given up was Monday's.
- **Should choosing the kept week's valley bring it back?** With valley 42 kept on Wednesday, open
  `?valley=6` and choose 42 in the grid. It waits to start, with no sign that a week is kept, and "Start
  the week" replaces Wednesday. A reload there would have brought it back.
- **Should a week outlast a browser that's killed?** I paused on Tuesday, in a week that was a few
  seconds old, and killed Chromium. It opened with nothing kept.
