# Reviews

## 2027-01-08, at 4036a75

### Bugs

**1. After a double click on Ready, Try again, Rub out or Peek, Space presses another button instead
of throwing. That can lose the whole go, or a star.** Seen in Chromium, with a mouse on the middle of
the button and 0.12 s between the clicks. Each button did it at 1366×768, 1280×800 and 1920×1080.

| Input | What the program did |
|-|-|
| Lesson 4. Get the note to Otto (2.90 s, 180°), and study there (3.37 s, 82°). Double-click Ready, hold Space, and let it up. | It went to lesson 1. The pass to Otto and both plans were gone. |
| Lesson 1. Miss, by throwing at the left wall. Double-click Try again, wait a second, and tap Space. | It peeked. The answer showed, and the go's three stars became two. |
| Lesson 4. Study, double-click Rub out, wait a second, and tap Space. | It went to lesson 3. |
| Lesson 4. Double-click Peek, wait a second, and tap Space. | It began a study. |

The right answer each time is that Space winds up and throws, as it does after a single click. The
README says that one press never acts twice, and the player never chose the second button. Nothing
looks wrong until Space comes up, though ← does nothing in the meantime. Whether it happens depends
on what comes to lie under the pointer: at 1366×768, in a fresh study, Ready gives way to lesson 1's
button in lessons 4 to 12, but not in 1 to 3.

### For the owner to decide

The README names each of these gaps, so they aren't counted as bugs, but each can cost a miss.

- **A plan holds the aim against the gold arrow.** In lesson 4, plan 3.47 s, 45°, then Peek and Ready.
  Point along the arrow, at 100°, and let go at the gold pin, as the panel says. The note leaves at
  45°, and Prudence tells. A smaller line says that the aim is held, but not how to free it. Should
  the advice say to turn the plan, as it says to move one that's too near the gold pin?
- **The grace can spoil a throw that the dots show arriving.** In lesson 3, plan 2.20 s, 350°, and let
  go about 1.92 s after Ready. A throw from that moment reaches Mina, but the plan's is made, and
  drops. The ticket asks for that throw. Should the dots show it while the grace is on?
- **The grace's edges are exact only to a frame.** At 60 frames a second, one release 99 ms late got
  no grace, and one 114 ms late did. All those that were within 98 ms got it.
- **Advice needn't work a degree off.** In lesson 3, a miss at 4.50 s, 280° is told to let go 0.60
  squares later. That works at 280° and 281°, and drops at 279°. It's rare: 4 of the 491 pieces of
  advice in a sweep of each lesson's first desk.

### What was tried, and held

All of this was on the built site in Chromium, in real time, but for the sweeps.

- All twelve lessons were won through plans, each throw a little early or late. On the canvas, every
  trail was its piece of chalk, turned and enlarged 2.5 times. Every forecast came true.
- The ticket's seven cases, with releases a little inside the grace's edge, and 80 timed releases
  around both edges, four of them with Slow chalk.
- Double clicks on the panel's and the dialogs' buttons, double taps on a phone, a second mouse
  button during a hold, lifting outside the picture, Escape with a tooltip up, a capital S and Ctrl+S.
- Stars through a reload, a worse go and two tabs. With storage full or blocked, the page says so.
- Two and a half minutes of random presses and keys, with no panic, and a sweep of the throws that
  win six of the lessons, which agreed with their tips.

Other browsers, a real phone and the sounds weren't tried.
