// What's heard while the machine runs, as a game ends, and afterwards.
import test_tabs { BrowserTab, wait }
import ./layout { exits }
import ./machine { Exit, Machine, Roller, ticks_per_beat, ticks_per_exit, top_exit }
import ./page_helpers {
  Ear, beats_gone, learn, lose, lose_by_hand, open_page, start_game, tip_by_click, tip_by_space,
  wait_for_exit,
}
import ./session { Event, Session }
import ./speaker { Speaker }
import ./tune { Voice, notes_for }

with test_tabs, Speaker = Ear {}

test "each exit chimes its own note, until the page is muted" {
  tab = open_page()
  wait(5s)
  tab.click("Play")
  tip_by_click(tab, "423")
  expect Speaker.chimes == [329.6, 261.6, 293.7]

  tab.press("m")
  tab.reload()
  tab.click("Play")
  tip_by_click(tab, "3")
  tab.click("Unmute")
  tip_by_click(tab, "4")
  expect Speaker.chimes[3..] == [329.6]
}

test "turning the sound on is enough to hear the opening demo" (by_key: Bool) {
  tab = open_page()
  tab.store(:local, "preferences", `{"is_sound_on": false}`)
  if by_key { tab.press("m") } else { tab.click("Unmute") }
  wait(5s)
  expect tab.is_visible("Mute") and not Speaker.chimes.is_empty()
}

test "a lesson's slip chimes and buzzes, and then only the beat is heard" {
  tab = open_page()
  learn(tab, "The Fountain")
  tip_by_space(tab, "4")
  wait_for_exit(tab, "3")
  heard = Speaker.notes.size
  tab.press("space")
  expect Speaker.notes[heard..].map(note => note.voice) == [:chime, :buzz]

  wait(5s)
  later = Speaker.notes[heard + 2..]
  expect not later.is_empty() and later.all(note => note.voice == :knock)
}

test "a lost game buzzes and then falls quiet, and the next one sounds as usual" {
  set_time_limit(120s)
  tab = start_game()
  tip_by_space(tab, "333")
  lose(tab)
  (heard, beats) = (Speaker.notes.size, beats_gone(tab))
  expect Speaker.notes.last()?.voice == Voice.buzz
  wait(1m)
  expect Speaker.notes.size == heard and tab.is_visible("Mute") and beats_gone(tab) > beats + 40.0

  tab.click("Play again")
  tip_by_space(tab, "3")
  wait(700ms)
  expect Speaker.notes[heard..].map(note => note.voice) == [:knock, :chime, :knock]
}

// A loser starts with one exit, and then takes any that's crossed out. A careless winner lets three
// marbles spill, so that Full House is credited only after the win.
type Player = loser(Exit) | winner | careless_winner

fn Player.wants(self, machine: Machine, aim: Roller) -> Bool {
  match self {
    :loser(exit) if aim.entered <= 6 => aim.exit == exit
    :loser(_) => machine.would_clash(aim.exit) or aim.exit == top_exit
    :careless_winner if aim.entered is 112 | 120 | 125 => false
    :winner | :careless_winner => aim.exit == machine.marble_count()
  }
}

// Plays By hand, both on the page and on a session of its own, and returns that and its events.
fn play_alongside(tab: BrowserTab, player: Player) -> (Session, List<Event>) {
  var game = Session.game(), events = List<Event>()
  while not game.is_over() {
    tab.press("right")
    for _ in 0..ticks_per_exit { events.append(game.advance()) }
    while not game.is_over()
        and game.machine.aim() is some(aim)
        and player.wants(game.machine, aim) {
      tab.press("space")
      events.append(game.press())
    }
  }

  (game, events)
}

test "however a game ends, all of it is heard, and then only a pattern that's credited late" {
  set_time_limit(120s)
  players = exits.map(exit => Player.loser(exit)) + [Player.winner, :careless_winner]
  player = players[each(0..players.size)]
  tab = start_game()
  tab.click("By hand")
  (finished, events) = play_alongside(tab, player)

  var game = finished, late = List<Event>()
  for _ in 0..12 * ticks_per_beat {
    late.append(game.advance().filter(event => event is :credited(_)))
  }

  wait(15s)
  expect late.is_empty() == (player != :careless_winner)
  expect Speaker.notes == (events + late).flat_map(event => notes_for(event))
}

test "a lesson or a demo that follows a finished game is heard" {
  set_time_limit(120s)
  tab = start_game()
  tab.click("By hand")
  lose_by_hand(tab)
  tab.click("Steady")
  tab.click("Pattern book")
  tab.click(each("Learn The W", "Watch The W"))
  heard = Speaker.notes.size
  wait(2s)
  expect Speaker.notes[heard..].any(note => note.voice == :knock)
}
