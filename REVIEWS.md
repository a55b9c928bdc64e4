# Reviews

## 2027-01-09, at a7f2bab

One small bug was found, and none in the machine, the patterns or the score.

### Bug: a last press of Space can wipe out a game's result before it's shown

**Input.** Press Play, and tip a marble at exit 3. Click the New game button in the toolbar, and
choose "Keep my game". Carry on with Space alone, and tip at 3, 3, 3, 5, 4 and 3. That loses the game.
Press Space once more just after the clash, as a player who is keeping the beat would.

**The right answer.** That press tips nothing, and the result card appears with "Score 30" and "New
best at Steady!", as it does if New game was never clicked. The player chose to keep this game, every
Space since has meant Tip, and README.md promises the card.

**What it did.** A new game began at once, with a score of 0, and the card never appeared. A win goes
the same way: after obeying the star By hand to 1860 points, one more Space meant no "Bravo!", no
count of requests and no list of patterns. With nine marbles the player presses on every beat, so
that press is hard to avoid. The best score was still saved.

If Pattern book or Pause was the last button clicked, the same press opens the book over the card, or
pauses the finished game.

### For the owner to decide

README.md gives each of these, so they aren't counted as bugs.

- **A best at Brisk can be set with no timing.** Turn the screw By hand, click Brisk, press Space, and
  click By hand again. Nine such tips saved "190 at Brisk". Should turning by hand count too?
- **A reload ends a game.** The book and the bests survived it, but the game didn't. Should it be kept?
- **Some real patterns are refused,** such as 62 and 77722, with "One marble would be stuck behind
  another on the screw." That sixth reason isn't in the ticket, and it hides the name and worth too.

### What was tried

- 30 generated games By hand on the built page in Chromium, about 9,000 beats with 21 wins. They mixed
  patterns, the star, clashes and stray tips. After every turn, the score, lamps, marbles, placard,
  request, best and size of the book matched a separate model of README.md's rules.
- The demo and the juggler's number of balls, for all 4,065 patterns that the box offers.
- The box, with other scripts' digits, odd spaces, all zeros, 200,000 digits, a selection dragged out
  of the book, and shortcut keys while the book is open. A zero-width space gets "Use the digits 0 to
  9.", which seems fair.
- A request inside a longer round, Tennis in 534445344. It's still met.
- Lessons and demos while a game waits, both answers to New game, and storage that's full or blocked.
- Touch on a phone's screen, and a won game's card at five sizes. At 568 by 320, "Play again" starts
  below the edge of the screen.

Sound, a real screen reader, two tabs at once and other browsers weren't tried.
