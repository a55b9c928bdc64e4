// What's heard as a game ends, and afterwards.
import test_tabs { wait }
import ./playing { Ear, beats_gone, make_losing_tips, press_at, start_game }
import ./speaker { Speaker }
import ./tune { Voice }

with test_tabs, Speaker = Ear {}

test "a lost game buzzes and then falls quiet, and the next one sounds as usual" {
  set_time_limit(120s)
  tab = start_game()
  make_losing_tips(tab)
  (heard, beats) = (Speaker.notes.size, beats_gone(tab))
  expect Speaker.notes.last()?.voice == Voice.buzz
  wait(1m)
  expect Speaker.notes.size == heard and tab.is_visible("Mute") and beats_gone(tab) > beats + 40.0

  tab.click("Play again")
  press_at(tab, "3")
  wait(700ms)
  expect Speaker.notes[heard..].map(note => note.voice) == [:knock, :chime, :knock]
}
