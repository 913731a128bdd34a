# Follow the Chalk

In this game you pass a note across a geometry class, and it flies in whatever shape the teacher is
drawing at that very moment. There are twelve lessons, from a straight line to a dreadful dotted
one, and their notes tell a small story.

It's a web page that draws on a 2D canvas, and it's written in Stet. Stet's pages are experimental,
and this one has been tried only in Chromium.

## Start it, and win a lesson

Run this in the project's folder:

    stet run

1. Open http://127.0.0.1:8080. On a first visit, you're in lesson 1.
2. Point at Mina, whose desk says "To Mina". The protractor at your own desk reads about 13°.
3. Hold the mouse button down, and watch the chalk. Let go while it's on the first half of its line.
   If it has gone too far, keep holding, since the teacher will draw the line again.

The note sails straight to Mina, and the panel says "Delivered!" Then the note unfolds, with her
reply and your three stars.

## The rules of play

### How do I throw?

The teacher's figure is sketched faintly on the board, where one square is one tile of the floor.
She draws it over and over, so waiting costs nothing. Point to aim, press, and let go as the chalk
reaches the piece that you need. On a keyboard, ← and → aim, Shift makes them finer, and Space winds
up as it goes down and throws as it comes up.

Dots show the flight from where the chalk is. They show all of it in the first three lessons, and
its first four tiles after that. Green circles catch the note. Red circles, round tables and walls
stop it, and it sails over everyone else. It drops when the chalk lifts. A throw while the chalk is
up is refused, unless a plan gives it grace, and isn't a miss.

Whichever takes hold of the note first, Space or a pointer, keeps it. You can call a held throw off,
which isn't a miss, and the release then does nothing:

- Escape calls any throw off, as do studying, opening the rules, starting a lesson and leaving the
  window.
- Lifting a pointer outside the picture calls its throw off.
- Pressing a button, or moving the focus off the classroom, calls Space's throw off.

### How does a relay go?

The headline names the next friend along. You may press in mid-flight, to get the next throw ready,
and the aim stays on the place that you last pointed at, unless the new desk has a plan. A pass back
to an earlier friend is free, and the relay goes on from there.

### What happens after a miss?

The flight is laid over the figure, with a pin where you let go and a cross where it ended. The
board shows whoever stopped the note, though the top of the picture may cut off part of them. It
shows a wall that was hit in brick, or both walls in a corner. If the flight is under a square long,
its pin and cross stand aside on stalks that point to its ends, and so does a gold pin that would
cover it.

A click or Space tries again, and that same press throws nothing. The note goes back to whoever
threw it.

### How do I plan a throw?

Study, or S, stops the class for free, so that you can pencil in a *plan*, which is a moment and an
aim. After a miss it tries again first, and in flight or after delivery it does nothing. While you
study, nothing throws or takes hold of the note, but advice and Peek work as ever.

- The plan starts as this desk's plan, or else as the miss that's still on show, or else as the
  present aim and the next moment at which she's drawing. Its time is that of a fresh lesson at
  normal speed.
- Pressing or dragging on the board picks the figure's nearest point, and the earlier in a tie. On
  the floor it aims, and on the wall it does nothing. A drag keeps to the job that it began with.
- ↑ and ↓ step 1/20 s later and earlier, or 1/120 s with Shift, and the buttons step by 1/20 s and
  1°. A step into a gap lands on its far side, and steps stop at the figure's ends.
- From lesson 4, Trace lays the plan's whole flight on the floor, and the panel says how it would
  end. It costs a sheet, which serves that desk whenever you study there, even after Rub out.

Ready, S or Escape goes back to class, where you make the throw by hand. The plan shows as a pencil
pin and arrow, and holds the aim wherever you point. ← and → turn the plan of whoever has the note,
or has just thrown it. On Ready, and on trying again at a desk with a plan, she resumes 2 s before
its moment. Whenever the chalk nears it with the note in hand, 3, 2 and 1 show 1.5, 1 and 0.5 s
before, each with a beat. Slow chalk doubles these times.

Each desk keeps its own plan through misses and passes back. Rub out removes it, and ends any study.
She then goes on from where the chalk stands, and the aim goes back to the place that you last
pointed at, or the angle that the keys had chosen before.

### How exactly must I let go of a plan?

Every plan has a free *grace*, whether or not it was traced or would be caught. Each time that the
chalk comes round, letting go within 1/10 s of the plan's moment, early or late, makes the plan's
throw, even if the chalk is up. That's measured to a frame, and Slow chalk doubles it.

The note leaves at once, and the chalk goes on from the pencil pin, which is where it counts as let
go. A tap that the chalk is hurried past is still heard. While the note flies, the panel says "Just
as you planned it.", even if you turn the plan. The dots take no notice of the grace, and go on
following the chalk.

### What help can I get?

After a miss you get *advice* if a small change of aim or of timing would have worked, with a
twentieth of a second in which to let go. A gold arrow and pin show that throw, and the panel counts
a change of timing in squares along the figure, and straight across any gap. If a plan's throw
misses and there's no such change, as at the chalk's first moment, you get advice on aim if a turn
of up to 30° would save the plan. That advice relies on the grace for its twentieth of a second, so
it shows only while the desk has a plan near enough to the gold pin to make it work.

Peek shows an answer in gold, and from then on the answer takes the advice's place while you aim.

Outside a study, the panel also says if your plan has to change before the gold throw will work. It
has to be moved to the gold pin if it's so near that its grace would take over that throw and spoil
it. It has to be turned, to an angle that the panel gives, if it holds the aim elsewhere. It may
need both.

### How do I earn stars, and what is kept?

A lesson earns three stars with up to two misses and no peek, two with up to five misses, and
otherwise one. A sheet of tracing paper counts as a miss does. Every lesson is open from the start,
and starting one is a clean go, with no misses, peek, gold arrow or pin, plans or sheets. The
browser keeps your stars and the two switches, which are Sound, and Slow chalk for half the speed.
A worse go never lowers a lesson's stars. With Sound on, the game is heard from the first throw
or study.

### Where do my keys and clicks go?

Outside a dialog, any press of a mouse or a finger leaves Space and the arrows to the game, and
Space focuses the classroom if nothing has the focus. Only the keyboard puts the focus on a button
or a switch, and then Space works that. S works wherever the focus is, outside a dialog, and so do
the arrows while you study. With the rules open, a tap of Escape only closes them.

For half a second after you start a lesson, try again, close the rules, end a study or rub out, a
click throws nothing, in case it's half of a double click. For as long after you close the rules, a
press doesn't change a plan either.

### Will it fit my screen?

The least window is 320×256 px. From there up, the classroom is at least 240 px wide and fits in the
window whole, and nothing needs scrolling sideways. The panel goes underneath it in a window that's
upright, or under 568 px wide. On a small screen, the names and degrees in the picture grow to stay
at least 9 px, and the study's controls come straight after the picture.

Study scrolls its controls into view. Ready, Rub out, Try again, Peek, starting a lesson and closing
the rules bring the classroom into view. The step buttons, Trace and the switches never scroll.

### What are its limits?

- After a miss, a double click on the Rules' Got it can also try again, which sweeps away the miss's
  explanation.
- An Escape that's held until it repeats closes the rules, and then ends a study too. The plan is
  kept.
- Space has no half second's guard, as a click has. At a desk with a plan, two quick taps after a
  miss try again and then throw, which can cost another miss.
- S goes by the letter and not the key, so it does nothing in a layout such as Russian.
- The grace can spoil a throw that the dots show arriving, since it makes the plan's throw instead.
  In lesson 3, with a plan of 2.20 s, 350°, a throw from 1.92 s after Ready would reach Mina, but
  the plan's is made, and drops.
- The grace's edges are exact only to a frame. At 60 frames a second, a release that's 99 ms late
  may not get it, and one that's 114 ms late may.
- Advice needn't work a degree off its aim. In lesson 3, a miss at 4.50 s, 280° is told to let go
  0.60 squares later, which works at 280° and 281°, and drops at 279°.
- In a study on a phone that's scrolled far down, Peek brings the classroom under the finger, so the
  second tap of a double tap can turn the plan. At 390×664, scrolled 370 px in lesson 4, one such
  tap turned a plan from 180° to 39°.
- Once you've peeked, the words after a miss can name one angle and the next study another, since
  the words give the advice and the study gives the answer. In lesson 4, after a peek, a plan of
  3.47 s, 45° misses and is told to turn to 63°, and the study then says 100°. Both work.

## What is proved, and what is only tested

These two commands check everything. The second needs Chromium and Python.

    stet prove --thorough
    stet test --thorough --scripts

A *tick* is one step of the game's clock, which is 1/120 s at normal speed. A frame *asks for*
something when the function that paints it is called with the right places. The proofs stop there,
and they don't rule out a panic.

### Proved

- **The flight is the chalk's path.** At every tick the note is just where the chalk would be if the
  board were laid on the floor at the thrower's desk. The figure is enlarged evenly, and is never
  mirrored or rounded.
- **A flight ends where it should.** That's at the first tick where it reaches a wall, or comes
  within 1¼ tiles of a tattletale, or within ¾ of a tile of a table's middle or of another friend.
  Otherwise it's where the chalk lifts. No note jumps an obstacle, or is caught inside one.
- **Every lesson can be won.** Each friend who can hold the note has a stored answer that reaches a
  friend further along, so no pass leads to a dead end. With no plans, peeking and then making each
  gold throw delivers the note without a miss.
- **Advice works.** Its throw reaches a friend further along at every tick of the twentieth of a
  second around its moment, though it may need the plan's grace to. If the game finds that a plan
  has to be neither turned nor moved, following the gold arrow and pin passes the note on. A plan
  that's on the gold pin never has to be moved.
- **Advice isn't withheld.** There's some whenever changing just the aim by 1 to 30 whole degrees,
  or just the moment by 1 to 30 whole twentieths of a second, gives such a throw without the grace.
  A plan's miss also gets it whenever a turn of 1 to 30 whole degrees would save the plan.
- **A plan's moment is one when the chalk is drawing.** A plan starts, is picked and steps as the
  rules say, and its run-up and its count come at the right ticks.
- **A tracing is the flight that its plan makes,** wherever you point.
- **The grace is exact.** In class with the note in hand, letting go within 12 ticks of the desk's
  plan is just like letting go on the dot. Any other release throws from where the chalk is, or is
  refused if it's up. A note in flight can't be thrown again.
- **A study costs only its sheets.** It stops the clock, throws nothing and leaves the note with its
  holder. Trace costs one sheet for a desk, and no tick or new try loses a plan or a sheet.
- **A worse go never costs you stars.** Each flight that nobody catches is one miss, the stars
  follow from the misses, sheets and peek, and recording a result keeps that lesson's best.
- **Each frame asks for the right things.** Those are the note and its trail, every stroke of the
  sketch with its gaps, the way that the teacher faces, the gold and pencil arrows and pins, the
  tracing and the count. From two seconds after a miss it asks for the whole flight on the board,
  and for just the walls that were reached.

That a square becomes a tile, to one part in a thousand, is checked on every throw.

### Only tested

- **Angles and the browser's sums.** Tests check that the note sets off along your aim, that the
  answers win in a browser, and that each still works when it's out by a tenth of a second and two
  degrees.
- **The picture.** Tests read back chosen pixels, for places, sizes, colors and what covers what.
  They check that a miss lies on its chalk to half a pixel, that no label hides what explains it,
  and that the picture comes back after the browser wipes its canvases.
- **The words.** Tests check what gets the blame, and do just what the advice and its warnings say,
  from every thrower's desk and after random plans, throws and peeks. The room that advice leaves to
  spare is only tested too.
- **The controls and the clock.** Tests play by pointer, touch and keys. They check that each
  control asks for the right thing at the right time, that Space and the pointer make the same
  throw, that one press never throws twice, and that outside a dialog Space never presses a button
  that only a pointer has been on. No test makes a finger's long press.
- **The layout.** Tests try a hundred windows from 320×256 up, measure the lettering on a phone, and
  check that a step never scrolls the page. Phones are emulated.
- **Saving.** Tests check that the page records and saves the stars that were earned, even from two
  tabs at once.
- **Sound.** Tests check that the game is heard just when Sound is on. They listen through a fake
  speaker, so none hears the tones that the real one makes.

## Where the code is

| In site/src | What it has |
|-|-|
| rules/ | The geometry, figures, flights and lessons, with their claims, and no vars or views |
| rules/advice.stet | The search for advice |
| rules/round.stet | A round's clock and its throw |
| rules/round/ | The round's other parts: plans, the count, the grace, the gold throw, stars and the build's play-through |
| picture/ | The painting of a round, whose layers are listed in scene.stet |
| game.stet, options.stet | The page's state and its clock |
| focus.stet | Everything that moves the focus or scrolls |
| script.stet, commentary.stet | The notes, and what's said about a throw |
| the rest | The views, the keys and the sound |

Each .tests file is named for the module or the subject that it tests. Their shared helpers are in
player.tests for the page, rules/playing.tests for a round, and picture/measuring.tests for places
in the picture. The scripts in test/ make the two checks that a page test can't, and site/style.css
has the layout. `stet release` writes the site to site/dist.

To add a lesson, add a case to `Topic`, and fill in the tables that the compiler points to. This
finds an answer for a lesson's first thrower:

    stet eval site/src/rules/lessons.stet 'roomiest_throw(:wave, 0)'

The page uses Stet's look, icons, dialog, shortcuts and tooltips. It leaves three parts that might
have fitted. Tabs select as the arrow keys move, which would throw away a round, so the lessons are
buttons. Toasts go away, and a miss's explanation has to stay. extra/gestures reports taps and pans,
where a throw needs the pointer's place and the instant that it lifts, and a plan follows one
pointer from the instant that it's pressed.
