# Juggling with a Screw

This is a one-button marble game for the browser, which turns out to be juggling. A screw lifts marbles
past eight exits, and a press tips the highest marble down a ramp that brings it back to the intake.
You keep more and more of them going, and never let two come back on the same beat. When you repeat a
pattern, a little juggler names it and performs it.

## Running it

    stet run --watch    # serves the page at http://127.0.0.1:8080
    stet test           # runs the tests, some of them in Chromium
    stet prove          # proves the claims
    stet release        # writes the site to site/dist

It's written in Stet, whose pages are experimental. It has been tried only in Chromium.

## Playing

Press **Play**, and then tip with **Space**, the big button or a tap on the machine. Exits that would
cause a clash are crossed out, the timeline shows which beats are taken, and the coach's star suggests
an exit. Patterns score, and the juggler has **requests** that score more. The **pattern book** lets
you watch a pattern in a demo, or learn it in a lesson.

### Your first pattern

1. Run `stet run --watch`, and open http://127.0.0.1:8080.
2. Choose **By hand**, so that the screw waits for you, and press **Play**.
3. Press the right arrow key twice. The first marble goes in.
4. Press the right arrow key twice more, so that exit 3 lights up, and then press Space.
5. Do step 4 four more times.

The juggler's placard now says "The Cascade 3", and your score is 30.

## The rules

### What must always hold

These come from the brief, SPEC.md.

1. A press tips out the highest marble at its current exit.
2. Every trip takes a whole number of beats, and the intake accepts one marble on each beat.
3. Marbles clash only when they reach the intake together.
4. Clean runs add marbles.
5. A pattern is credited only after it has repeated in full, and is the same wherever it starts.

### The machine

- An exit's number is the whole trip in beats, from the intake and back to it. These are the numbers
  that jugglers call siteswaps, so 423 here is 423 in your hands.
- The screw passes two exits in each beat, and a marble's current exit is the one that it's nearest. A
  tipped marble waits at the head of its ramp for the beat, or catches up if the press was a little
  late.
- A marble that nobody tips spills down ramp 9. A spill isn't a tip, and only a demo tips for the
  player.
- In a clash one marble gets in, and the rest are lost. An exit that would cause a clash is crossed
  out, and the top exit is always safe.

### Lamps, winning and losing

- A game starts with three marbles, is lost with one, and is won by a clean run with nine. There are
  never more.
- A run with n marbles needs 2n + 4 lamps. The catch that lights the last one adds a marble and puts
  them all out, or wins the game if there are nine.
- A catch lights one lamp, even while a clash is on its way. The catch of a spilled marble neither
  lights one nor puts one out.
- An empty beat puts one lamp out at any number of marbles, so from five on the top exit can win
  slowly. A clash puts them all out.
- A new marble waits for the first empty beat, and the lamps stay out until it's in. The first run
  waits for all three marbles.
- Once a game is over, its lamps stay as they are: all out if it was lost, and all lit if it was won.

### Patterns

- A pattern's round is at most nine beats long, and has to use every marble that's in play on its
  last beat. An empty beat is a trip of 0, and a marble that spills or clashes is part of no pattern.
- It needs two rounds, and at least as many beats as its longest trip. It's credited as soon as all of
  those marbles are safely back, and any that went in before them are back too.
- If several patterns end on the same beat, the one with the longest round is credited. A pattern that
  goes on is announced only once.
- Two patterns may share a made-up name, so the placard and the result card give each one's digits
  after its name.

### The score

- A pattern is worth 10 × its marbles × the number of different digits in it, so 3 is worth 30, 330
  is worth 40, and 423 is worth 90.
- It counts once in a game, from the beat when it's first credited there, even if it's already in the
  book. For each number of marbles, only the three worth most count. So a score starts at 0 and never
  falls.
- The beat that ends a game is the last that can score or meet a request. A pattern whose marbles come
  back later still goes in the book and on the result card.

### Requests

| Marbles | List |
|-|-|
| 3 | 423, 42 |
| 4 | 534, 53, 53444, 642 |
| 5 | 645, 64, 753 |
| 6 | 756, 75, 864 |
| 7 | 86, 975 |
| 8 | 97 |

- A game has six requests, one from each list, fixed as it starts. Each is the one after the last that
  was met from its list, wrapping round, or the first if none has been.
- A request is met when its pattern is first credited in the game. That adds 100, even if the pattern
  isn't among the best three.
- The page shows the request for the number of marbles in play, if any, and ticks it once it's met. A
  waiting marble doesn't count, except that the request for three is shown until beat 3, while a
  game's first marbles go in.

### The coach and the star

- The coach advises exit 3 at the start, and moving up to the exit that fills every beat to make room
  for a new marble. While the highest marble has passed that exit or would clash there, it says "Tip
  this marble at exit N." instead, and stars N, the lowest exit above the usual one that's neither
  passed nor crossed out.
- While the request that's shown is unmet, the coach says "Follow the star for The W, 423." in place of
  "Exit N fills every beat". That also replaces the advice about a waiting marble, but only while the
  latest trips make a whole round of the request, from any start. An empty beat breaks such a round.
  Warnings, such as that a clash is on its way, and the opening advice come first.
- The star is then on the exit that finishes the request in the fewest further presses with no clash
  or spill, counting the trips already made and ignoring any waiting marble. If several tie, as when
  only the catches remain, it's on the lowest. With the screw empty, it's for the next marble to go in.
- Where that way tips several marbles at the same moment, the star shows the presses left, as "×2"
  or "×3". The way ends with the last trip that the request needs, so no press after that is counted.
- Obeying the star from the start, and taking the lowest open exit when there's none, meets all six
  requests and wins without a clash.

### Paces and bests

- Gentle, Steady and Brisk are three speeds, and a game quickens as marbles are added. By hand, the
  screw moves only when the player turns it, so no timing is needed.
- A best score is kept for each pace, and is saved as soon as a game's score is above it.
- A game counts for the easiest pace at which the player has tipped a marble in it, or for the chosen
  pace until they have. By hand is easiest, then Gentle, Steady and Brisk. "Your best" names that pace.

### The book, lessons and demos

- The pattern book has 31 patterns to watch or learn, and keeps any others that the player finds. It
  also gives the most marbles that the player has kept going.
- Only juggling a pattern, in a game or a lesson, earns it for the book. Looking it up or watching its
  demo doesn't.
- A game waits during a lesson or a demo. Neither of those ever scores or meets a request.

### Try a pattern

- The box at the top of the pattern book shows a card for the digits as they're typed, with the
  pattern's marbles and worth, and buttons to watch or learn it. The card gives it as the placard
  would, so 342 and 423423 both find The W 423.
- Spaces of any kind are ignored, such as a no-break space in pasted text. A box with nothing else
  shows nothing.
- What can't be offered gets the first of these reasons that applies, which a screen reader hears too.

| Typed | It says |
|-|-|
| Anything but digits and spaces | Use the digits 0 to 9. |
| A 1 | There's no exit 1. |
| Trips that would clash, or come back on a beat marked 0 | Those trips don't fit together. |
| A round of more than nine beats, once repeats are taken out | A round is at most nine beats. |
| Fewer than two marbles | A pattern needs at least two marbles. |
| Trips that the screw can't give, such as 744 | One marble would be stuck behind another on the screw. |

- A marble that went in a beat after the highest is just two exits below it. So in 744, the first 4 is
  past its exit before the 7 has left. Hands can juggle such a pattern, but neither a demo nor a lesson
  could.
- The box is empty each time the book opens, and doesn't take the focus by itself. Keys typed in it
  never work the game's shortcuts or change a game that's waiting, but Escape closes the book.

### Starting again, and the result

- If a game isn't over and the player has tipped a marble in it, New game pauses the machine and asks
  first, even while that game waits behind a lesson or a demo. "Keep my game" has the focus, and it
  or Escape leaves everything as it was, paused. Otherwise a game starts at once. So no single key or
  click throws such a game away.
- The result card gives the score and how many requests were met. It says "New best at Steady!" if the
  game beat the earlier best at the pace that it ended up counting for. A tie doesn't.
- The card appears 0.8 seconds after the end, so a last tap on the machine misses it. A later tap that
  lands on "Play again" does press it, since it can't be told from one that's meant to.

### Keys, touch and pausing

- Once a game is over, Space presses a button only if the player has moved the focus to it since, and
  never scrolls the page. It isn't a move when a dialog or another window hands the focus back. The
  rule covers Shift+Space too, but not Enter, any other key or a dialog's buttons.
- While the machine takes presses, paused or not, it's a button like Tip: a touch on either counts as
  it lands, and never scrolls the page. The rest of the page scrolls, and so does the machine in a
  demo or once a game is over.
- "Paused" and "Carry on" are in the machine's top left corner, and don't move the machine. In a window
  of 320 pixels wide or more they cover none of the screw, its marbles, the exits' numbers, the star or
  the Tip button.

### Sound

- The beat that ends a game sounds like any other. After that the marbles and the juggler go on in
  silence, except for the flourish for a pattern that's credited late. That silence doesn't change the
  sound setting.

### What's saved

- The book, the bests, the requests that come next and the sound setting are kept in the browser, and
  shared by its tabs. A game isn't kept, so a reload ends it.
- Each open tab keeps its pace until the player chooses another there. A new or reloaded tab starts
  with the one that was last chosen in any tab.

## What's proved, and what's only tested

What's called proved here holds for every input, by claims in the files that are named. The rest is
only tested.

**The machine** (machine.stet, session/time.stet). The first three rules that must always hold are
proved. So is that a marble gets onto a ramp only by a press, a demo's tip or a spill, and is lost
only in a clash. While no clash is on its way, it's proved that a press sets one up just when the rule
for crossing out exits says so, that feeding or spilling a marble never does, and that the top exit is
safe.

**Lamps, winning and losing** (session.stet, session/lamps.stet). It's proved that a game starts,
ends, takes in a waiting marble and changes its lamps as the rules say, and that nothing but a clean
run adds a marble or wins. Until a game is over, it's proved that every press reaches the machine.
It's only tested that the lamps are still out as the last waiting marble goes in, and that a game can
be won. So are the count of clashes and the most marbles kept going.

**Patterns** (pattern.stet, diary.stet, session/credits.stet). It's proved that a pattern is the same
from every start, and never clashes however long it's juggled. It's also proved that one is credited
only if the marbles really juggled it as the rules ask, and never in a demo. The first time in a game
or a lesson, none is missed or credited late, and it then stays in the list of patterns juggled. The
order of that list, the names, and that a pattern is announced only once are only tested.

**The score and requests** (scorecard.stet, session/score.stet). It's proved which patterns count and
when, how they and the requests add up, and that a score never falls. So is when a request is met,
that a game's requests never change, and that lessons and demos neither score nor meet one. What a
pattern is worth, which six requests a game gets and which is shown are only tested.

**The coach** (coach.stet, way.stet). In a game, it's proved that the star is never on an exit that
the highest marble has passed or that would clash. It's for a request only while that's unmet and no
clash is on its way, and is otherwise on the lowest open exit from the one that fills every beat. The
rest is only tested: the advice, whether it has a star, the count of presses, where the star is for a
request while the screw is empty, and that following it meets the request in the fewest presses.

**Try a pattern** (lookup.stet). It's proved that a pattern which is offered is the one in the trips
that were read, and that it has no 1, at most nine beats, two to nine marbles and no marble that gets
stuck. One round of any such pattern finds it, from whichever start. The reasons about a 1, trips that
don't fit and a long round are proved to be given just when the table says. Reading the trips from the
text, the other three reasons, that several rounds find a pattern too, and that its demo and lesson
work are only tested.

**The page** (app.stet, current.stet). It's proved that the page hands the book just the credited
patterns that it hears of, and moves on from just the met requests that it hears of. That it hears of
them all is only tested. It's proved that a game remembers whether a marble has been tipped, and that
a new one starts only after the page has looked for one to lose and found none, or the player has
agreed. Finding that game, and keeping it through a lesson or a demo, are only tested. The page's
proofs rest on Stet's experimental model of a page.

**Only tested.** Nothing is proved about how time, keys and touches become ticks and presses, or about
what the page draws, says and sounds. The same goes for paces, bests and saving, and for a lesson's
cues, lamps, slips and fresh starts, a demo's presses and the juggler's throws. Nobody has listened to
the sound.

**Where the proofs stop.** Apart from the page's, they cover one game, lesson or demo, from the ticks
and presses that it's given to what it reports. They say nothing about a call that panics or never
ends. Indexes, sums, a lesson's limit of nine marbles, and that a returning marble has a line in the
diary are checked at run time wherever the compiler couldn't prove them.

**The widest tests.**

- model.tests plays generated games on both the real session and a plain model of the rules, and
  compares them after every beat.
- way.tests compares the way to a request with a slow search, in generated games that stray from it.
  It also finds a way to every request from every position of the marbles.
- winning.tests obeys the star for all 144 sets of requests, with each press coming either before or
  after its marble is level with the exit.
- lookup.tests compares the box's answers with a slow reading of its table, which plays each pattern's
  lesson to see if the screw can do it. It tries all entries of up to four digits, and generated longer
  ones.
- session.tests plays the lesson and the demo of every pattern in the book.

## The code

It's all in site/src. These files have no vars or views.

- machine, diary, pattern, scorecard, requests and session are the rules. A session is one game, lesson
  or demo, and session/ has a file for each kind of rule that it keeps: time, lamps, credits, score and
  practice.
- history has the words in which claims say what the marbles really did, and proofs/ has lemmas.
  Neither of them runs.
- game adds the pace that a game counts for to its session. spacing says how far apart marbles ride.
- names, coach, way, pace and tune decide what's said and heard, and how fast. lookup reads the
  digits that are typed in the book.
- layout, juggling and point are geometry.

These hold the page's state, and act on it.

- current has the session that's on the page and any game that's waiting, and passes on what happens in
  them. clock turns the screw, and pauses it.
- play starts a game, a lesson or a demo, and tips. commands has the keys, and space_key says what
  Space does.
- progress and preferences keep what's saved. sound hands each event's notes to speaker.

The rest are views, starting from app.

Tests are in files that are named for their module or their subject, such as clock.tests and
winning.tests. They share page_helpers.tests, which works the page, and rule_helpers.tests, which plays
a session without one.

The page uses Stet's look, icons, dialogs, shortcuts and tooltips. It leaves out toasts, since news
belongs on the juggler's placard and a toast would cover the Tip button. It also leaves out
extra/data_table, since the book is a set of picture cards with nothing to sort or filter. "Try a
pattern" is a plain field and not a combobox, since it takes any digits and has no list to pick from.
