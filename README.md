# Follow the Chalk

Pass a note across a geometry class, where it flies in whatever shape the teacher is drawing at that
very moment. There are twelve lessons, from a straight line to a dreadful dotted one, and their notes
tell a small story.

It's a web page that draws on a 2D canvas, written in Stet. Stet's pages are experimental, and this
one has been tried only in Chromium.

    stet run                         # serves it at http://127.0.0.1:8080
    stet prove --thorough            # proves the claims
    stet test --thorough --scripts   # needs Chromium
    stet release                     # writes the site to site/dist

## How to play

Study the faint figure on the board, where one square is one tile of the floor. Point to aim, press,
and let go as the chalk reaches the piece you need. Green circles catch the note. Red circles, round
tables and walls stop it, and it sails over everyone else. On a keyboard, ← and → aim, Shift makes
them finer, and Space lets go.

- The teacher draws her figure over and over, so waiting costs nothing.
- A throw while the chalk is up is refused, and isn't a miss. Letting go outside the picture calls a
  throw off.
- Dots show the whole flight in the first three lessons, and its first four tiles after that.
- After a miss the note goes back to whoever threw it. If a small change of aim or of timing would
  have worked, a gold arrow and pin show it. Peek shows an answer.
- A lesson earns three stars with up to two misses and no peek, two with up to five misses, and
  otherwise one. Every lesson is open from the start.
- Stars, Sound and Slow chalk, which halves the speed, are kept in the browser.

## The rules it keeps

**The flight is the chalk's exact path, enlarged and turned to your aim.** It's proved that at every
tick a flying note is at the image of where the chalk is at that tick, under one map that starts at
the thrower's desk. It's also proved that such a map enlarges every distance alike, and never
mirrors. Points are whole numbers, so it rounds nothing. The map's angle is worked out with floats,
so it's only tested that the note sets off along your aim. That a square becomes a tile, to one part
in a thousand, is checked on every throw.

**When the chalk lifts, the note drops.** It's proved that a note is in the air only while the chalk
is drawing, and that a flight ends at the first tick where it meets a wall, an obstacle or another
friend, or else where the chalk lifts. A friend never catches it inside a tattletale's reach. That
the teacher turns around is only tested.

**Every lesson can be won.** The build flies a stored answer from the desk of each friend who can
hold the note, and a claim requires every one to reach a friend further along the relay. So no pass
leads to a dead end. It's tested that playing those answers finishes each lesson, and that each
still works when it's out by a tenth of a second and two degrees.

**After a miss, the flight is laid over the figure.** This is only tested: on generated throws the
shrunken flight lands within half a pixel of the chalk, and a page test reads it from the canvas.
It's proved that the throw suggested after a miss reaches a friend further along. Finding one when
there is one, and putting it into words, are only tested.

**A worse go never costs you stars.** It's proved that recording a result keeps that lesson's best,
and changes no other's. Counting the stars and saving them are only tested.

The proofs are about calls that return, and none is about what's drawn. Page tests play by pointer,
touch and keys, and read back the words and chosen pixels. No test listens to the sounds.

## The code

| In site/src | |
|-|-|
| rules/ | Geometry, figures, flights, lessons and rounds, with all the claims, and no vars or views |
| picture/ | Functions that paint a round on a canvas |
| game.stet, options.stet | The page's state and its clock |
| script.stet, commentary.stet | The notes, and what's said about a throw |
| the rest | Views, keys and sound |

To add a lesson, add a case to `Topic` and fill in the tables that the compiler points to. This finds
an answer for its first thrower:

    stet eval site/src/rules/lessons.stet 'roomiest_throw(:wave, 0)'

The page uses Stet's look, dialog, shortcuts and tooltips. It leaves three parts that might have
fitted. Tabs select as the arrow keys move, which would throw away a round, so the lessons are
buttons. Toasts go away, and a miss's explanation has to stay. extra/gestures reports taps and pans,
where a throw needs the pointer's place and the instant that it lifts.
