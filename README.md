# Juggling with a Screw

A one-button marble machine that turns out to be juggling. A screw lifts marbles past eight exits,
and a press tips the highest marble down a ramp. Keep more and more of them going, and never let two
come back on the same beat. Repeat a pattern, and a little juggler names it and performs it.

    stet run --watch    # serves the page at http://127.0.0.1:8080
    stet test           # runs the tests, some of them in Chromium
    stet prove          # proves the claims
    stet release        # writes the site to site/dist

It's written in Stet, whose pages are experimental. It has been tried only in Chromium.

## Playing

Press **Play**, and then tip with **Space**, the big button or a tap on the machine. Start by tipping
each marble at exit 3, once on every beat.

- An exit's number is the whole trip in beats, from the intake and back to it. These are the numbers
  that jugglers call siteswaps, so 423 here is 423 in your hands.
- An exit that would cause a clash is crossed out, and the timeline shows which beats are taken.
- The **pattern book** has 31 patterns to watch or learn, and keeps any others that you find. A game
  waits while you take a lesson.
- There are three speeds, and a game quickens as marbles are added. **By hand**, the screw moves only
  when you turn it, so no timing is needed.
- The book, your best and your choices are kept in the browser. A game isn't, so a reload ends it.

## The rules

These come from the brief, SPEC.md.

1. A press tips out the highest marble at its current exit.
2. Every trip takes a whole number of beats, and the intake accepts one marble on each beat.
3. Marbles clash only when they reach the intake together.
4. Clean runs add marbles.
5. A pattern is credited only after it has repeated in full, and is the same wherever it starts.

These were decided here.

- The screw passes two exits in each beat. A tipped marble waits at the head of its ramp for the
  beat, or catches up if the press was a little late, so the ramps take whole beats too.
- In a clash one marble gets in, and the rest are lost. A game starts with three marbles, is lost with
  one, and is won by a clean run with nine.
- A run with n marbles needs 2n + 4 lamps. A catch lights one, an empty beat puts one out, and a clash
  puts them all out. A new marble waits for an empty beat, and the next run waits for it.
- A marble that nobody tips spills down ramp 9. It lights no lamp, and is part of no pattern.
- A pattern's round is at most nine beats long, and has to use every marble in play. It needs two
  rounds, and at least as many beats as its longest trip, with all of those marbles safely back.
- Lessons earn patterns, and demos don't.

## What's proved, and what's only tested

These are proved for every input, in the files that are named.

- A press moves only the highest marble, to the exit that it's nearest (machine.stet).
- A marble stays on its ramp until the very beat on which it's due, and no two marbles on the screw
  went in on the same beat (machine.stet).
- There's a clash exactly when two or more marbles are due together. Turning the screw loses no marble
  in any other way (machine.stet).
- The rule behind the crossed-out exits is right: a press that it warns of sets up a clash, and one
  that it doesn't can't be the first to. The top exit is always safe, and the machine never starts a
  clash by feeding or spilling a marble (machine.stet).
- Only a catch of a marble that didn't spill lights a lamp, and a clash puts them all out (run.stet).
  As a game's screw turns, a marble is added only when at most one lamp was still to be lit, and
  there are never more than nine (session.stet).
- A pattern is recognized in a list of trips only if the list ends with two whole rounds of it. Two
  starts of one round never give two different patterns (pattern.stet).

The rest is only tested. That includes collecting the list of trips as marbles come home, that a
pattern which has repeated does get recognized, from whichever start, and that every pattern in the
book can be played. It also includes the lessons, the juggler's throws, saving, and all that the page
draws and says. Tests check which notes are played, but nobody has listened to them.

## The code

It's all in site/src. These files have no vars or views.

- machine, run, diary, pattern and session are the rules.
- names, coach, pace and tune decide what's said and heard, and how fast.
- layout, juggling and point are geometry.

play, commands, progress and preferences hold the page's state, and speaker makes the sound. The rest
are views, starting from app.

The page uses Stet's look, icons, dialogs, shortcuts and tooltips. It leaves out toasts, since news
belongs on the juggler's placard and a toast would cover the Tip button. It also leaves out
extra/data_table, since the book is a set of picture cards with nothing to sort or filter.
