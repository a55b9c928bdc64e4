# Juggling with a Screw

A one-button marble machine that turns out to be juggling. A screw lifts marbles past eight exits,
and a press tips the highest marble down a ramp. Keep more and more of them going, and never let two
come back on the same beat. Repeat a pattern, and a little juggler names it and performs it.

    stet run --watch    # serves the page at http://127.0.0.1:8080
    stet test           # runs the tests, some of them in Chromium
    stet prove          # proves the claims
    stet release        # writes the site to site/dist

It's written in Stet, whose pages are experimental. It has been tried only in Chromium.

## Playing

Press **Play**, and then tip with **Space**, the big button or a tap on the machine. Start by tipping
each marble at exit 3, once on every beat.

- An exit's number is the whole trip in beats, from the intake and back to it. These are the numbers
  that jugglers call siteswaps, so 423 here is 423 in your hands.
- An exit that would cause a clash is crossed out, and the timeline shows which beats are taken.
- The **pattern book** has 31 patterns to watch or learn, and keeps any others that you find. A game
  waits while you take a lesson.
- Type any pattern's digits in the book's **Try a pattern** box to see what it's worth, and to watch or
  learn it.
- There are three speeds, and a game quickens as marbles are added. **By hand**, the screw moves only
  when you turn it, so no timing is needed.
- Patterns score, and mixed ones score more. The juggler has a **request** for each number of marbles
  from three to eight, and the coach's star shows the way to it.
- The book, your bests, the requests that come next and your choices are kept in the browser. A game
  isn't, so a reload ends it.
- Each open tab keeps its pace until you choose another there. A new or reloaded tab starts with the
  one that you last chose in any tab. The book, the bests, the next requests and the sound setting are
  shared.

## The rules

These come from the brief, SPEC.md.

1. A press tips out the highest marble at its current exit.
2. Every trip takes a whole number of beats, and the intake accepts one marble on each beat.
3. Marbles clash only when they reach the intake together.
4. Clean runs add marbles.
5. A pattern is credited only after it has repeated in full, and is the same wherever it starts.

These were decided here.

- The screw passes two exits in each beat. A tipped marble waits at the head of its ramp for the
  beat, or catches up if the press was a little late, so the ramps take whole beats too.
- In a clash one marble gets in, and the rest are lost. A game starts with three marbles, is lost with
  one, and is won by a clean run with nine.
- A run with n marbles needs 2n + 4 lamps. A catch lights one, an empty beat puts one out, and a clash
  puts them all out. A new marble waits for an empty beat, and the next run waits for it. The first
  run waits for all three.
- An empty beat costs one lamp at any number of marbles, so from five on the top exit can win slowly.
- A run counts its catches even while a clash is on its way.
- Once a game is over, its lamps stay as they are: all out if it was lost, and all lit if it was won.
- The beat that ends a game sounds like any other. After that the marbles and the juggler go on in
  silence, except for the flourish for a pattern that's credited late. The sound setting isn't changed.
- A marble that nobody tips spills down ramp 9. It neither lights a lamp nor puts one out, and is
  part of no pattern.
- A pattern's round is at most nine beats long, and has to use every marble that's in play on its
  last beat. It needs two rounds, and at least as many beats as its longest trip, with all of those
  marbles safely back. It also waits for any marble that went in before them.
- If several patterns end on the same beat, the one with the longest round is credited.
- Lessons earn patterns, and demos don't.
- Two patterns may share a made-up name, so the result card gives each one's digits after its name,
  as the placard does.
- The coach advises exit 3 at the start, and moving up to make room for a new marble. While the
  highest marble has passed that exit or would clash there, it says "Tip this marble at exit N."
  instead, and stars N, the lowest exit above the usual one that's neither passed nor crossed out.
- If a game isn't over and the player has tipped a marble in it, New game pauses the machine and asks
  first, even while that game waits behind a lesson or a demo. "Keep my game" has the focus, and it
  or Escape leaves everything as it was, paused. Otherwise a game starts at once. So no single key or
  click throws such a game away, though a reload still ends it.
- While the machine takes presses, paused or not, it's a button like Tip: a touch on either counts as
  it lands, and never scrolls the page. The rest of the page scrolls, and so does the machine in a
  demo or once a game is over.
- "Paused" and "Carry on" are in the machine's top left corner. In a window of 320 pixels wide or more
  they cover none of the screw, its marbles, the exits' numbers, the star or the Tip button, and the
  machine stays where it was.
- Once a game is over, Space presses a button only if the player has moved the focus to it since, and
  never scrolls the page. That goes for Shift+Space too. It isn't a move when a dialog or another
  window hands the focus back. Enter, the other keys and the dialogs work as they always do.
- The result card appears 0.8 seconds after the end, so a last tap on the machine misses it. A later
  tap that lands on "Play again" does press it, since it can't be told from one that's meant to.

### The score

- A pattern is worth 10 × its marbles × the number of different digits in it, so 3 is worth 30, 330
  is worth 40, and 423 is worth 90.
- It counts once in a game, from the beat when it's first credited there, even if it's already in the
  book. For each number of marbles, only the three worth most count. So a score never falls.
- The beat that ends a game is the last that can score or meet a request. A pattern whose marbles come
  back later still goes in the book and on the result card. Lessons and demos never score or meet one.

### Requests

| Marbles | List |
|-|-|
| 3 | 423, 42 |
| 4 | 534, 53, 53444, 642 |
| 5 | 645, 64, 753 |
| 6 | 756, 75, 864 |
| 7 | 86, 975 |
| 8 | 97 |

- A game has six, one from each list, fixed as it starts. Each is the one after the last that was met
  from its list, wrapping round, or the first if none has been.
- A request is met when its pattern is first credited in the game. That adds 100, even if the pattern
  isn't among the best three.
- The page shows the request for the number of marbles in play, if any, and ticks it once it's met. A
  waiting marble doesn't count, except that the request for three is shown until beat 3, while a
  game's first marbles go in.
- While that request is unmet, the coach says "Follow the star for The W, 423." in place of "Exit N
  fills every beat". That also replaces the advice about a waiting marble, but only while the latest
  trips make a whole round of the request, from any start. An empty beat is a trip of 0, so it breaks
  a round. Warnings and the opening advice come first.
- The star is then on the exit that finishes the request in the fewest further presses with no clash
  or spill, counting the trips already made and ignoring any waiting marble. If several tie, as when
  only the catches remain, it's on the lowest. With the screw empty, it's for the next marble to go in.
- Where that way tips several marbles at the same moment, the star shows the presses left, as "×2"
  or "×3". The way ends with the last trip that the request needs, so no press after that is counted.
- Obeying the star from the start, and taking the lowest open exit when there's none, meets all six
  requests and wins without a clash.

### Bests

- A best score is kept for each pace, and is saved as soon as a game's score is above it.
- A game counts for the easiest pace at which the player has tipped a marble in it, or for the chosen
  pace until they have. By hand is easiest, then Gentle, Steady and Brisk. "Your best" names that pace.
- The result card gives the score and how many requests were met. It says "New best at Steady!" if the
  game beat the earlier best at the pace that it ended up counting for. A tie doesn't.
- The pattern book gives the most marbles that the player has kept going.

### Try a pattern

- The box at the top of the pattern book shows a card for the digits as they're typed, with the
  pattern's marbles and worth. The card gives it as the placard would, so 342 and 423423 both find
  The W 423.
- Spaces of any kind are ignored, such as a no-break space in pasted text. A box with nothing else
  shows nothing.
- What can't be offered gets the first of these reasons that applies, which a screen reader hears too.

| Typed | It says |
|-|-|
| Anything but digits and spaces | Use the digits 0 to 9. |
| A 1 | There's no exit 1. |
| Trips that would clash, or come back on a beat marked 0 | Those trips don't fit together. |
| A round of more than nine beats, once repeats are taken out | A round is at most nine beats. |
| Fewer than two marbles | A pattern needs at least two marbles. |
| Trips that the screw can't give, such as 744 | One marble would be stuck behind another on the screw. |

- The last row was decided here. A press tips only the highest marble, and one that went in a beat
  later is just two exits below it. So in 744, the first 4 is past its exit before the 7 has left.
  Hands can juggle such a pattern, but neither a demo nor a lesson could.
- The box is empty each time the book opens, and doesn't take the focus by itself. Keys typed in it
  never work the game's shortcuts, but Escape closes the book.
- Looking up or watching a pattern never adds it to the book. Only juggling it does.
- Nothing that's typed changes a game that's waiting.

## What's proved, and what's only tested

These are proved for every input, in the files that are named.

**The machine** (machine.stet)

- A press moves only the highest marble, to the exit that it's nearest. A marble gets onto a ramp in
  no other way, except by spilling down ramp 9 once it's past the top exit. Only a demo presses for
  the player.
- A marble stays on its ramp until the very beat on which it's due, and no two marbles on the screw
  went in on the same beat. In a game, a waiting marble takes the first beat that no other needs.
- There's a clash exactly when two or more marbles are due together, and one of them gets in. Turning
  the screw loses no marble in any other way.
- While no clash is on its way, a press sets one up just when the rule for crossing out exits says
  that it will, and feeding or spilling a marble never does. The top exit is always safe.

**A game** (run.stet, session.stet)

- It starts with three marbles, and is over just when it's been won or is down to one. Until then,
  every press reaches the machine.
- It remembers whether the player has tipped a marble, which New game needs to know. A spill doesn't
  count.
- During a run, the lamps change on each beat just as the rules above say. They're all out while a
  marble is waiting. That they're still out as the last waiting marble goes in is only tested.
- The lamps never change between beats or after the game is over, and their row is full only in a
  game that's been won.
- The catch that lights a run's last lamp always adds one marble, or wins the game if there are nine.
  Nothing else adds a marble or wins, and there are never more than nine.

**Patterns** (pattern.stet, diary.stet, session.stet)

- Every start of a round gives the same pattern, or else none of them is a pattern. No two trips of a
  pattern ever end on the same beat, however long it's juggled.
- A pattern is credited only if the marbles really took its trips, for as long as the rules ask, with
  no clash or spill among them. A demo credits nothing.
- No pattern is missed, whichever start it's juggled from. The first time in a game or a lesson, it's
  credited as soon as the marbles that it waits for are back, unless a longer round ended on the same
  beat. It then stays in the list of patterns juggled.

**The score** (scorecard.stet, session.stet)

- A game's score is the worth of the three best patterns for each number of marbles, each counted
  once, and 100 for each request that's met. It starts at 0 and never falls. What a pattern is worth
  is only tested.
- It's worked out from just the patterns that were credited in that game, up to and including the beat
  that ends it. A lesson or a demo scores nothing.
- A game's requests never change. One is met just when its pattern is first credited, by that same
  last beat, and never in a lesson or a demo. Which six a game gets, and which is shown, are only
  tested.

**The coach** (coach.stet, way.stet)

- In a game, the star is never on an exit that the highest marble has passed or that would clash.
  Unless the star is for a request, it's on the exit that fills every beat, or else the lowest open
  one above that.
- The star is for a request only while that request is unmet and no clash is on its way. That
  following it meets the request, and in the fewest presses, is only tested.
- Which advice is given, whether it has a star, and that its words name the starred exit are only
  tested. So are the star's count of presses, and where it is for a request while the screw is empty.

**Try a pattern** (lookup.stet)

- A pattern that's offered has no 1, at most nine beats and two to nine marbles, and no marble would
  be stuck behind another on the screw. That its demo and lesson then work is only tested.
- It's the trips that were read from the box, without their repeats and from the start that reads
  highest. One round of any such pattern finds it, from whichever start.
- The reasons about a 1, trips that don't fit and a long round are each given just when they're the
  first to apply to those trips. Reading the trips from the text, the other three reasons, and that
  several rounds find a pattern too are only tested.

**The page** (app.stet, play.stet)

- The page hands the book a pattern only if a game or a lesson has credited it, and moves on from a
  request only if a game has met it. It does so for every one that it hears of.
- It starts a game only after it has looked for one to lose and found none, or the player has agreed.
  Finding that game, and keeping it through a lesson or a demo, are only tested.

Those rest on Stet's experimental model of a page.

What the marbles really did is a history of the intake, which the machine keeps for proofs alone.
history.stet has the words in which the claims read it.

**Where the proofs stop.** Apart from the page's, they cover one game, lesson or demo, from the ticks
and presses that it's given to what it reports. They say nothing about a call that panics or never
ends. Indexes, sums, a lesson's limit of nine marbles, and that a returning marble has a line in the
diary are checked at run time wherever the compiler couldn't prove them.

**Only tested.**

- Turning time, keys and taps into ticks and presses, and all that the page draws and says.
- What New game asks and how it's answered, and which touches scroll the page.
- What Space does once a game is over, and that "Paused" hides nothing on the screw.
- That keys typed in the book's box work no shortcut, and leave a waiting game as it was.
- That the page hears of every credit and every request that's met.
- How the book saves, lists and names its patterns.
- The count of clashes, the most marbles kept going, the order of the patterns juggled, and that a
  pattern which goes on is announced only once.
- Best scores, the pace that a game counts for, and how they and the next requests are saved.
- That each tab keeps its own pace.
- That there's a way to every request, which is tried from every position of the marbles.
- That obeying the star meets all six requests and wins without a clash. It's tried for all 144 sets
  of requests, with each press coming either before or after its marble is level with the exit.
- That a game can be won, and that every pattern in the book can be played.
- A lesson's cues, lamps, slips and fresh starts, a demo's presses, and the juggler's throws.
- Which notes are played, and that a finished game falls quiet. Nobody has listened to them.

model.tests also plays generated games on both the real session and a plain model of the rules, and
compares them after every beat. way.tests compares the way to a request with a slow search, in
generated games that stray from it. lookup.tests compares the box's answers with a slow reading of its
table, which plays each pattern's lesson to see if the screw can do it. It tries all entries of up to
four digits, and generated longer ones.

## The code

It's all in site/src. These files have no vars or views.

- machine, run, diary, pattern, scorecard, requests and session are the rules. history and proofs/
  are only for their claims.
- names, coach, way, pace and tune decide what's said and heard, and how fast. lookup reads the
  digits that are typed in the book.
- layout, juggling and point are geometry.

play, commands, progress and preferences hold the page's state, last_press keeps a stray Space from a
finished game, and speaker makes the sound. The rest are views, starting from app.

The page uses Stet's look, icons, dialogs, shortcuts and tooltips. It leaves out toasts, since news
belongs on the juggler's placard and a toast would cover the Tip button. It also leaves out
extra/data_table, since the book is a set of picture cards with nothing to sort or filter. "Try a pattern" is
a plain field and not a combobox, since it takes any digits and has no list to pick from.
