# Reviews

## 2027-01-08, at 4036a75

### Bugs

**1. After a double click on Ready, Try again, Rub out or Peek, Space presses another button instead
of throwing. That can lose the whole go, or a star.** Seen in Chromium, with a mouse on the middle of
the button and 0.12 s between the clicks. Each button did it at 1366×768, 1280×800 and 1920×1080.

| Input | What the program did |
|-|-|
| Lesson 4. Get the note to Otto (2.90 s, 180°), and study there (3.37 s, 82°). Double-click Ready, hold Space, and let it up. | It went to lesson 1. The pass to Otto and both plans were gone. |
| Lesson 1. Miss, by throwing at the left wall. Double-click Try again, wait a second, and tap Space. | It peeked. The answer showed, and the go's three stars became two. |
| Lesson 4. Study, double-click Rub out, wait a second, and tap Space. | It went to lesson 3. |
| Lesson 4. Double-click Peek, wait a second, and tap Space. | It began a study. |

The right answer each time is that Space winds up and throws, as it does after a single click. The
README says that one press never acts twice, and the player never chose the second button. Nothing
looks wrong until Space comes up, though ← does nothing in the meantime. Whether it happens depends
on what comes to lie under the pointer: at 1366×768, in a fresh study, Ready gives way to lesson 1's
button in lessons 4 to 12, but not in 1 to 3.

### For the owner to decide

The README names each of these gaps, so they aren't counted as bugs, but each can cost a miss.

- **A plan holds the aim against the gold arrow.** In lesson 4, plan 3.47 s, 45°, then Peek and Ready.
  Point along the arrow, at 100°, and let go at the gold pin, as the panel says. The note leaves at
  45°, and Prudence tells. A smaller line says that the aim is held, but not how to free it. Should
  the advice say to turn the plan, as it says to move one that's too near the gold pin?
- **The grace can spoil a throw that the dots show arriving.** In lesson 3, plan 2.20 s, 350°, and let
  go about 1.92 s after Ready. A throw from that moment reaches Mina, but the plan's is made, and
  drops. The ticket asks for that throw. Should the dots show it while the grace is on?
- **The grace's edges are exact only to a frame.** At 60 frames a second, one release 99 ms late got
  no grace, and one 114 ms late did. All those that were within 98 ms got it.
- **Advice needn't work a degree off.** In lesson 3, a miss at 4.50 s, 280° is told to let go 0.60
  squares later. That works at 280° and 281°, and drops at 279°. It's rare: 4 of the 491 pieces of
  advice in a sweep of each lesson's first desk.

### What was tried, and held

All of this was on the built site in Chromium, in real time, but for the sweeps.

- All twelve lessons were won through plans, each throw a little early or late. On the canvas, every
  trail was its piece of chalk, turned and enlarged 2.5 times. Every forecast came true.
- The ticket's seven cases, with releases a little inside the grace's edge, and 80 timed releases
  around both edges, four of them with Slow chalk.
- Double clicks on the panel's and the dialogs' buttons, double taps on a phone, a second mouse
  button during a hold, lifting outside the picture, Escape with a tooltip up, a capital S and Ctrl+S.
- Stars through a reload, a worse go and two tabs. With storage full or blocked, the page says so.
- Two and a half minutes of random presses and keys, with no panic, and a sweep of the throws that
  win six of the lessons, which agreed with their tips.

Other browsers, a real phone and the sounds weren't tried.

## 2027-01-08, a second review, at 9781abe

The code is as it was for the first review, whose bug is still open. This one looked at small and
scrolled windows, keys that are held or tapped twice, passes back, and sound.

### Bugs

**1. On an upright phone that's been scrolled, a step button jumps away when it's tapped, and the
next tap can replace the plan's aim.**

- *Input:* at 390×664 with touch, in lesson 4, tap Study, the board at (0, 3) and the floor at
  (0.5, 1). That's "4.00 s, 180°". Swipe up 200 px on the panel's words, as you would to read the
  lesson's tip. Tap "1/20 s later" twice in the same place, 0.6 s apart.
- *Right answer:* "4.10 s, 180°", as without the swipe. The README says that the buttons step by
  1/20 s and 1°.
- *What it did:* the first tap stepped, and the page jumped 185 px. The second landed on the floor,
  and the plan became "4.05 s, 46°". Nothing brings the old aim back. With "1° clockwise", 179°
  became 6°. It also happens at 390×844 and 375×553, but not on its side at 844×390. After a swipe of
  only 60 px, the second and later taps land on the panel's words, and do nothing.

**2. In a narrow window that's a little wider than it's tall, the classroom is too small to play in,
or isn't there at all.**

| Window | The classroom |
|-|-|
| 412×412, for comparison | 321×274 px |
| 412×400, like half of a phone's split screen | 84×72 px. The names cover the desks, and run off the edge. |
| 360×340 | 32×27 px |
| 320×256, which is 1280×1024 zoomed to 400% | 0×0 px. Only the panel shows. |

The input is just to open the page at that size. The right answer is a classroom that can be seen
and aimed in, since there's room for one, as the first row shows. The README provides for small
screens, and gives no least size.

**3. After a miss, a double click on Got it sweeps the miss away.**

- *Input:* in lesson 4, throw at (0.5, 1) about 2 s in, which hits the wall. Wait two seconds, open
  the Rules, and double-click Got it.
- *Right answer:* the rules close and the miss is still there, as after a single click. The spec
  wants the flight laid over the figure, and the player never asked to try again. The README already
  keeps this double click from throwing, and from moving a plan.
- *What it did:* it tried again. The flight on the board and the words on why it missed were gone,
  though the gold arrow and pin stayed. Seen at 1366×768 and 1920×1080, and by touch at 390×664.

**4. An Escape that's held closes the rules, and then ends the study too.**

- *Input:* in lesson 4, press S and open the Rules. Hold Escape until it repeats once, which was
  after half a second.
- *Right answer:* the study goes on. The README says that with the rules open Escape only closes
  them, and that one press never acts twice.
- *What it did:* it went back to class, and the chalk ran. The plan was kept, so little is lost.

### For the owner to decide

- **Two quick taps of Space after a miss can cost another miss.** In lesson 4, plan 3.47 s, 45°, and
  throw it, so that Prudence tells. A second later, tap Space twice, 0.15 s apart. The first tries
  again, and the second throws nearly 2 s before the pin, for "2 misses". A double click there throws
  nothing. The README gives that half second to clicks alone. Should Space have it too?
- **Backing out of a button leaves Space on it.** Press the mouse on Peek, slide off to the floor,
  and lift. Nothing happens, but the next Space peeks instead of throwing, and costs a star. Browsers
  do that with any button, but it's the harm of the first review's bug, with no double click.
- **S goes by the letter, and not the key.** With a Russian layout, where that key gives "ы", it
  starts no study.

### What was tried, and held

All of this was on the built site in Chromium, in real time, but for the sweep.

- Lesson 12 with a pass back, and a plan and a sheet at each desk. Every forecast came true, and the
  stars fell at the third and sixth miss or sheet. Advice worked at lesson 11's first three desks.
- A sweep of every desk in all twelve lessons, at every degree and every fourth tick. Each can pass
  the note on, and nothing that was found goes against a lesson's tip.
- The real speaker, under the browser's rule against autoplay: a touch woke it, and the throw's and
  the delivery's tones reached its output.
- A finger that's held for over two seconds, a mouse that's held until the note unfolds, a held
  Enter, and the game's keys while the rules are open.
- The switches through a reload, and through Back after another tab changed them.
- Dark mode, forced colors, reduced motion, and a window that's shrunk until the classroom is gone
  and then restored. Nothing panicked.
- A tattletale who's cut off by the top of the picture, as the README allows, was still plain to see.

Other browsers and a real phone weren't tried, and nobody listened to the sounds.
