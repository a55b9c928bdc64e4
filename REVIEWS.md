# Reviews

## 2027-01-09, at a7f2bab

One small bug was found, and none in the machine, the patterns or the score.

### Bug: a last press of Space can wipe out a game's result before it's shown

**Input.** Press Play, and tip a marble at exit 3. Click the New game button in the toolbar, and
choose "Keep my game". Carry on with Space alone, and tip at 3, 3, 3, 5, 4 and 3. That loses the game.
Press Space once more just after the clash, as a player who is keeping the beat would.

**The right answer.** That press tips nothing, and the result card appears with "Score 30" and "New
best at Steady!", as it does if New game was never clicked. The player chose to keep this game, every
Space since has meant Tip, and README.md promises the card.

**What it did.** A new game began at once, with a score of 0, and the card never appeared. A win goes
the same way: after obeying the star By hand to 1860 points, one more Space meant no "Bravo!", no
count of requests and no list of patterns. With nine marbles the player presses on every beat, so
that press is hard to avoid. The best score was still saved.

If Pattern book or Pause was the last button clicked, the same press opens the book over the card, or
pauses the finished game.

### For the owner to decide

README.md gives each of these, so they aren't counted as bugs.

- **A best at Brisk can be set with no timing.** Turn the screw By hand, click Brisk, press Space, and
  click By hand again. Nine such tips saved "190 at Brisk". Should turning by hand count too?
- **A reload ends a game.** The book and the bests survived it, but the game didn't. Should it be kept?
- **Some real patterns are refused,** such as 62 and 77722, with "One marble would be stuck behind
  another on the screw." That sixth reason isn't in the ticket, and it hides the name and worth too.

### What was tried

- 30 generated games By hand on the built page in Chromium, about 9,000 beats with 21 wins. They mixed
  patterns, the star, clashes and stray tips. After every turn, the score, lamps, marbles, placard,
  request, best and size of the book matched a separate model of README.md's rules.
- The demo and the juggler's number of balls, for all 4,065 patterns that the box offers.
- The box, with other scripts' digits, odd spaces, all zeros, 200,000 digits, a selection dragged out
  of the book, and shortcut keys while the book is open. A zero-width space gets "Use the digits 0 to
  9.", which seems fair.
- A request inside a longer round, Tennis in 534445344. It's still met.
- Lessons and demos while a game waits, both answers to New game, and storage that's full or blocked.
- Touch on a phone's screen, and a won game's card at five sizes. At 568 by 320, "Play again" starts
  below the edge of the screen.

Sound, a real screen reader, two tabs at once and other browsers weren't tried.

## 2027-01-09, a second look, at b88dd54

This looked where the first review didn't. It found one more small bug, and again none in the machine,
the patterns or the score. No code has changed since that review, so its bug is still open.

### Bug: in a narrow window, a last press of Space scrolls the result out of sight

**Input.** Make the window 683 by 650, which is half of a small laptop's screen. Click Play, and tip
with Space at 3, 3, 3, 5, 4 and 3. That loses the game. Press Space once more just after the clash, as
a player who is keeping the beat would. Unlike the first review's bug, this needs no other button.

**The right answer.** The result card comes into view with "Score 30", "New best at Steady!" and "Play
again", as it does without that press. Every Space until then meant Tip, and README.md promises the
card.

**What it did.** The page jumped down by 346 pixels, and the card appeared wholly above the top of the
window. The only button in view was the disabled Tip. Pressing N then began a game with the page still
scrolled, and the top three fifths of the machine out of sight. After a win, the same press hid
"Bravo!" and the score, at 720 by 790 and 640 by 610 too. Nothing is lost, since scrolling up shows
the card. It stayed in view in windows over 760 pixels wide or at most 600 high.

### For the owner to decide

- **A pace that's chosen in one tab changes a game in another.** With a Brisk game waiting, choose By
  hand for a lesson in a second tab. The first tab is then By hand too, and one tip there makes its
  game count for By hand for good. The toolbar does show the change. Should each tab keep its pace?
- **A finished game goes on making sound.** The machine knocked on every beat behind a lost game's
  card, and was still doing so over a minute later. Should it fall quiet?
- **On a phone, "Paused" covers exit 9,** at 375 by 667 and 844 by 390. So a player who comes back to
  a paused game can't see a marble that's about to spill.

### What was tried

All but the last were on the released page in Chromium, most with its frame clock run fast.

- Five whole games at Gentle, Steady and Brisk, obeying the star with presses up to 330 ms late. All
  were won. The four with the promptest presses met all six requests, and covered all 15 between them.
- 289 lessons at Brisk, a third of them after a slip. Each put its pattern in the book, and none scored.
- Two tabs, with 588 random steps of play, lessons, paces, dialogs and reloads. The page never failed,
  no pattern was lost or doubled, and no best fell.
- Saved data that's cut short or has the wrong shape. The page still plays, and keeps a copy of it.
- Double clicks and taps on the buttons that change mode, a held Enter, and N as a capital.
- That sound starts with Play, and that Mute stops it and outlasts a reload. Nobody listened.
- Three hours of the demo, with no growth in memory to speak of.
- Twenty window sizes from 320 pixels wide, with long names. In a light high-contrast theme the game
  is playable, though the timeline's digits are too faint to read.
- Whether a longer round can end on the same beat as a request, and so take its credit. A search of
  every start of all 4,065 patterns found none that does so the first time the request is juggled.

A real screen reader and other browsers still haven't been tried.
