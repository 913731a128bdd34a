# Follow the Chalk

Pass a note across a geometry class, where it flies in whatever shape the teacher is drawing at that
very moment. There are twelve lessons, from a straight line to a dreadful dotted one, and their notes
tell a small story.

It's a web page that draws on a 2D canvas, written in Stet. Stet's pages are experimental, and this
one has been tried only in Chromium.

    stet run                         # serves it at http://127.0.0.1:8080
    stet prove --thorough            # proves the claims
    stet test --thorough --scripts   # needs Chromium and Python
    stet release                     # writes the site to site/dist

## How to play

Study the faint figure on the board, where one square is one tile of the floor. Point to aim, press,
and let go as the chalk reaches the piece you need. Green circles catch the note. Red circles, round
tables and walls stop it, and it sails over everyone else. On a keyboard, ← and → aim, Shift makes
them finer, and Space winds up as it goes down and throws as it comes up.

- The teacher draws her figure over and over, so waiting costs nothing.
- A throw while the chalk is up is refused, unless a plan gives it grace, and isn't a miss.
- Whichever takes hold of the note first, Space or a pointer, keeps it. Either may be pressed in
  mid-flight, to get a relay's next throw ready.
- Outside a dialog, any press of a mouse or a finger leaves Space and the arrows to the game. Only
  the keyboard puts the focus on a button or a switch, and then Space works that.
- Escape calls a held throw off, as opening the rules, starting a lesson and leaving the window do.
  So does lifting its pointer outside the picture, or for Space, moving the focus off the classroom,
  which Space focuses if nothing has the focus, or pressing a button. That isn't a miss, and the
  release does nothing.
- After a miss, a click or Space tries again, and that same press throws nothing. For half a second
  after you start a lesson, try again, close the rules, end a study or rub out, a click throws
  nothing, in case it's half of a double click.
- The aim stays on the place that you last pointed at as the note changes desks, unless the new desk
  has a plan.
- Dots show the whole flight from where the chalk is in the first three lessons, and its first four
  tiles after that.
- After a miss the note goes back to whoever threw it. If a small change of aim or of timing would
  have worked, with a twentieth of a second in which to let go, a gold arrow and pin show it. Peek
  shows an answer, which from then on takes the advice's place while you aim. Advice on timing counts
  squares along the figure, and straight across any gap.
- Advice is given only where it works for a twentieth of a second, which may be by a plan's grace.
- The board shows whoever stopped a note, though the top of the picture may cut off part of them.
  A wall that was hit is drawn there in brick, or both walls in a corner.
- Where a flight is under a square long, its pin and cross stand aside, on stalks that point to its
  two ends. So does a gold pin that would cover it.
- A pass back to an earlier friend is free, and the relay goes on from there.
- Starting a lesson again is a clean go, with no misses and no peek. The arrow and pin are gone, so
  the throw is your own.
- A lesson earns three stars with up to two misses and no peek, two with up to five misses, and
  otherwise one. A sheet of tracing paper counts as a miss does. Every lesson is open from the start.
- In a relay, the headline names the next friend along.
- Stars, Sound and Slow chalk, which halves the speed, are kept in the browser.
- The least window is 320×256 px. From there up, the classroom is at least 240 px wide and fits in
  the window whole, and nothing needs scrolling sideways. The panel goes underneath it in a window
  that's upright, or under 568 px wide.
- On a small screen, the names and degrees in the picture grow to stay at least 9 px, and the
  study's controls come straight after the picture.
- Study scrolls its controls into view. Ready, Rub out, Try again, Peek, starting a lesson and
  closing the rules bring the classroom. The step buttons, Trace and the switches never scroll.

### Studying

Study, or S, stops the class for free, so that you can pencil in a *plan*: a moment and an aim.
Ready, S or Escape goes back to class, where you make the throw by hand.

- Studying calls off a held throw, and after a miss it tries again first. In flight or after
  delivery it does nothing. While you study, nothing throws or takes hold of the note. Advice and
  Peek work as ever.
- The plan starts as this desk's plan, or else the miss that you haven't yet tried again after, or
  else the present aim and the next moment at which she's drawing.
- Pressing or dragging on the board picks the figure's nearest point, and the earlier in a tie. On
  the floor it aims. A drag keeps to the job that it began with, and a press on the wall does
  nothing. Nor does one within half a second of closing the rules.
- ↑ and ↓ step 1/20 s later and earlier, or 1/120 s with Shift. A step into a gap lands on its far
  side, and steps stop at the figure's ends. Buttons step by 1/20 s and 1°.
- The letter S works wherever the focus is, outside a dialog, and so do the arrows while you study.
  With the rules open, a tap of Escape only closes them.
- The plan's time is that of a fresh lesson at normal speed.
- From lesson 4, Trace lays the plan's whole flight on the floor, and the panel says how it would
  end. It costs a sheet, which serves that desk whenever you study there, even after Rub out.
- Back in class, the plan is a pencil pin and arrow, and the aim is held to it. ← and → turn the
  plan of whoever has the note, or has just thrown it.
- On Ready, and on trying again at a desk with a plan, she resumes 2 s before its moment. Whenever
  the chalk nears it with the note in hand, 3, 2 and 1 show 1.5, 1 and 0.5 s before, each with a
  beat. Slow chalk doubles these times.
- A plan has a free *grace*. Letting go within 1/10 s of its moment, early or late, makes the plan's
  throw, even if the chalk is up. That's measured to a frame, and Slow chalk doubles it. It holds
  each time that the chalk comes round, whether or not the plan was traced or would be caught.
- Such a note leaves at once, and the chalk goes on from the pencil pin, which is where it counts as
  let go. While it flies the panel says "Just as you planned it.", even if you turn the plan. If
  the chalk is hurried past a tap, that's still heard. The dots take no notice of the grace, and go
  on following the chalk.
- A gold pin may be so near the pencil pin that the grace would take over the suggested throw, and
  spoil it. Then, outside a study, the advice adds that the plan has to be moved there first.
- Where a plan's throw misses and no advice would work by hand, as at the chalk's first moment,
  there is advice on aim if a turn of up to 30° would save the plan. It relies on the grace, so it
  shows only while the desk has a plan near enough to the gold pin to make it work.
- Pointing in class doesn't turn a plan. So outside a study, advice or a peek that asks for another
  aim adds that the plan has to be turned first, and to what angle. It may need both.
- Rub out removes the plan and ends any study. She goes on from where the chalk stands, and the aim
  goes back to the place that you last pointed at, or the angle that the keys had chosen before.
- Each desk keeps its own plan through misses and passes back. Starting a lesson clears all plans
  and sheets.

### Limits

REVIEWS.md has the inputs for all but the last two of these.

- After a miss, a double click on the Rules' Got it can also try again, which sweeps away the miss's
  explanation.
- An Escape that's held until it repeats closes the rules, and then ends a study too.
- Space has no half second's guard, as a click has. At a desk with a plan, two quick taps after a
  miss try again and then throw, which can cost another miss.
- S goes by the letter and not the key, so it does nothing in a layout such as Russian.
- The grace can spoil a throw that the dots show arriving, since it makes the plan's throw instead.
- The grace's edges are exact only to a frame. At 60 frames a second, a release that's 99 ms late
  may not get it, and one that's 114 ms late may.
- Advice needn't work a degree off its aim.
- In a study on a phone that's scrolled far down, Peek brings the classroom under the finger, so the
  second tap of a double tap can turn the plan.
- Once you've peeked, the words after a miss can name one angle and the next study another.

## The rules it keeps

A *tick* is one step of the game's clock, 1/120 s at normal speed. A *round* is one go at a lesson.
"A frame asks for" something means that the function which paints it is called with the right
places. The proofs stop there, and they don't rule out a panic. Turning a place into pixels, the
colors, what covers what, and the page's clock and controls are only tested.

**The flight is the chalk's exact path, enlarged and turned to your aim.**

- *Proved:* each throw lays the board on the floor, with the chalk on the thrower's desk, and at
  every tick the note is just where that puts the chalk. The figure is enlarged evenly, and is never
  mirrored or rounded. Each frame asks for the note at that place and no other, with the path so far
  as its trail, and for the board and the teacher at the same tick.
- *Checked on every throw:* a square becomes a tile, to one part in a thousand.
- *Only tested:* that the note sets off along your aim, since the angle is worked out with
  floats. Page tests watch the note sail straight, curl round the circle and snap at a corner, and
  check that the aim stays on a resting pointer in every lesson, and after each relay's first catch.

**Her figure is sketched beforehand.**

- *Proved:* in all twelve lessons the sketch has every point that she'll draw, and breaks just where
  the chalk lifts. Each frame asks for every stroke of it. It asks for each as a line of its own,
  and so joins up no gap.
- *Only tested:* that it's faint, that it lines up with the board's squares, and that the dotted
  line's gaps are bare on the canvas, both before and after she has chalked it in.

**Tattletales, tables and walls stop a note, and when the chalk lifts, it drops.**

- *Proved:* a note is in the air only while the chalk is drawing. A flight ends at the first tick
  where it reaches a wall, or comes within 1¼ tiles of a tattletale, or within ¾ of a tile of a
  table's middle or of another friend. Otherwise it ends where the chalk lifts. A friend never
  catches it inside a tattletale's reach or over a table. In every lesson the chalk draws at most
  0.027 squares a tick, so a note can't jump an obstacle. Each frame asks for the teacher to face the
  class just when her chalk is lifted or a note has missed.
- *Only tested:* that the circles and tables are drawn at those places and sizes, that her face
  shows, and that the words blame the right thing.

**Every lesson can be won.**

- *Proved:* each friend who can hold the note has a stored answer that reaches a friend further along
  the relay, so no pass leads to a dead end. In a round with no plans, peeking and then making each
  suggested throw delivers the note without a miss. The build works both out for all twelve lessons.
- *Only tested:* that the answers also win in a browser, which has its own sines and cosines, and
  that each still works when it's out by a tenth of a second and two degrees.

**After a miss, the flight is laid over the figure to show why.**

- *Proved:* from two seconds after any miss, each frame asks for the whole flight, as it's carried
  from the floor to the board. One that's under a square long is asked for again, over the pins and
  the cross. A wall is blamed just when the note has reached one, and no other wall is asked for.
- *Only tested:* that the flight then lies on the chalk, to half a pixel on generated throws, and that
  the tattletales, the tables and the wall that was hit are painted with it. The proof only takes the
  pen to their places. Page tests read back a miss on a tattletale, a table, a wall and a gap, with
  its cross and the circles beside it, and the figure that's sketched on the floor.
  They also read a wall's direction, its length and the side that its thickness is on, and see a
  tattletale who stopped the note drawn past the board's edge. A sweep of misses from every desk
  checks that the pins' labels cover neither the flight, nor a wall that was hit, nor an obstacle's
  middle, nor each other, and that the pins and cross stand clear of just the short flights. Six of
  those are read back on the page.

**Advice is never wrong.**

- *Proved:* the throw that's suggested after a miss is from the same desk, and reaches a friend
  further along, and never an earlier one. It does so at every tick of the twentieth of a second
  around its moment, as each stored answer does, though it may need the plan's grace to. There is
  advice whenever changing just the aim by 1 to 30 whole degrees, or just the moment by 1 to 30
  whole twentieths of a second, gives such a throw without the grace. It stays while you aim again,
  unless you've peeked. Each frame asks for the gold arrow and pin at the suggested throw's aim and
  moment.
- *Proved:* a plan's miss gets that same advice if there is any. If not, it gets advice on aim
  whenever turning the plan by 1 to 30 whole degrees would get the note further along. That advice
  is given just while it works with the desk's plan.
- *Proved:* at a desk whose plan has been turned to the gold arrow, the advice still works, or else
  the game finds that the plan's grace is in its way. Only a plan that's 4 to 15 ticks from the gold
  pin can be in the way, so moving it onto that pin always clears it.
- *Proved:* the game finds that a plan has to be turned just when its aim isn't the gold arrow's. If
  it has to be neither turned nor moved, pointing along the arrow and letting go within 3 ticks of
  the gold pin throws the note, and a friend further along catches it.
- *Only tested:* the words, including the warnings to move or turn a plan, and the room that advice
  leaves to spare. A test does just what the words say, from every thrower's desk. Another does so
  after random plans, throws and peeks in every lesson, and studies only when told. Once you've
  peeked, it goes by the answer that comes back in the advice's place.
- *Not promised:* that advice works a degree off its aim.

**A tracing is exactly the flight that its throw would make.**

- *Proved:* there's a tracing just while you study at a desk that has a sheet. It's the flight of
  that desk's plan, and letting go at the plan's moment makes that same flight, wherever you point.
  Each frame asks for it as a line through every point of its path, and for no tracing when there's
  none. Each frame asks for the pencil pin and arrow at the plan's moment and aim, and for neither
  without a plan.
- *Only tested:* the words that say how it would end, and that pencil and gold both show when one is
  on the other.

**A throw that's given the grace flies exactly as if it had been let go on the dot.**

- *Proved:* in class with the note in hand, letting go within 12 ticks of this desk's plan always
  makes the plan's throw. The chalk goes on from the pencil pin, and all is just as if you had let go
  on the dot. Any other release, and so every one at a desk with no plan, throws from where the chalk
  is, or is refused if it's up.
- *Proved:* only letting go starts a flight, and letting go again in flight throws nothing.
- *Only tested:* that 12 ticks are 1/10 s on the page, or 1/5 s with Slow chalk, that the page lets
  go once for each release of Space, a mouse or a finger, the words and the sounds. A release is
  timed by the last frame that was drawn, as it is for any throw.

**A plan's moment is always one when the chalk is drawing.**

- *Proved:* that holds for every desk's plan, whatever is done to a round, and in a study the chalk
  stands at that moment. A plan starts, is picked on the board and steps as the rules above say.
  Ready and trying again resume 240 ticks before it. With the note in hand, the count is 3, 2 and 1
  from 180, 120 and 60 ticks before it, and each frame asks for that number.
- *Only tested:* turning a press into a point or an aim, the size of each key's and button's step,
  the panel's reading, the beats, and that Slow chalk doubles the times. A sweep of every figure
  checks that the count stands by the pin, and covers neither the chalk's way there nor the gold pin
  that Peek gives the first thrower.

**Studying never moves the note, and costs nothing but one sheet for each desk traced.**

- *Proved:* in a study the clock stands still and letting go throws nothing. Starting a study,
  changing the plan, Ready and Rub out change only the clock, the phase and that desk's plan, so the
  note stays with its holder, or after a miss goes back to them. Trace adds a sheet just when it's
  pressed in a study, from lesson 4, at a desk that has none, and changes nothing else. No tick or
  new try loses a plan or a sheet, and a new round has none.
- *Only tested:* that the page's keys, presses and buttons ask for those things.

**A worse go never costs you stars.**

- *Proved:* each flight that nobody catches is one miss, trying again forgets no miss, sheet or
  peek, and the stars follow from those as above. Recording a result keeps that lesson's best, and
  changes no other's.
- *Only tested:* that the page records the stars that were earned, adds them up and saves them, even
  from two tabs at once.

**Space and the pointer make the same throw, and one press never throws twice.**

- *Only tested:* with both let go at the same aim and moment, with each held through thirteen kinds
  of interruption, on a random walk of presses and releases, and with double clicks.

**Outside a dialog, Space never presses a button that only a pointer has been on.**

- *Only tested:* with seven kinds of press on each kind of control that shows in a study, with
  double clicks on Ready, Try again, Rub out and Peek, and after Read the note. No test makes a
  finger's long press.

**The classroom fits every window from 320×256, and a step never moves the page.**

- *Only tested:* the layout in a hundred windows, and the step buttons, Trace and the switches by
  finger, mouse and key on three scrolled screens. Phones are emulated.

**The game is heard just when Sound is on,** from the first throw or study.

- *Only tested:* that each tune reaches the speaker at its moment, and none does with Sound off. The
  tests listen through a fake speaker, so none hears the tones that the real one makes.

**How the page is tested.** Page tests play by pointer, touch and keys, and read back the words and
chosen pixels. A script in test/ wipes the canvases, as a browser may, and sees them come back.
Another measures the names and degrees on a phone.

## The code

| In site/src | |
|-|-|
| rules/ | Geometry, figures, flights, lessons and rounds, with their plans and claims, and no vars or views |
| picture/ | Functions that paint a round on a canvas, with claims on what each frame asks for |
| game.stet, options.stet | The page's state and its clock |
| script.stet, commentary.stet | The notes, and what's said about a throw |
| the rest | Views, keys, the focus and sound |

To add a lesson, add a case to `Topic` and fill in the tables that the compiler points to. This finds
an answer for its first thrower:

    stet eval site/src/rules/lessons.stet 'roomiest_throw(:wave, 0)'

The page uses Stet's look, icons, dialog, shortcuts and tooltips. It leaves three parts that might
have fitted. Tabs select as the arrow keys move, which would throw away a round, so the lessons are
buttons. Toasts go away, and a miss's explanation has to stay. extra/gestures reports taps and pans,
where a throw needs the pointer's place and the instant that it lifts, and a plan follows one
pointer from the instant that it's pressed.
