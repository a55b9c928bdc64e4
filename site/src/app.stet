import widgets/dialog
import widgets/tooltips
import ./book { Book }
import ./clock
import ./commands
import ./controls { Controls }
import ./current
import ./help { Help }
import ./machine_view { MachinePicture }
import ./notices { Paused, Result }
import ./play
import ./progress
import ./session { Session }
import ./speaker { Speaker, WebAudio }
import ./stage { Stage }
import ./timeline { Timeline }
import ./toolbar { Toolbar }

with Speaker = WebAudio {}

// No pattern goes in the book unless a session has credited it.
claim before progress.add_pattern(added) {
  any Session.advance(_) returned events { events.has(:credited(added)) }
}

// No request moves on unless a game has met it.
claim before progress.note_met(met) {
  any Session.advance(_) returned events { events.has(:met_request(met)) }
}

// No game is started unless the page has found that there's none to lose, or the player has agreed.
claim before Session.game(_) {
  current.has_game_to_lose returned false or dialog.confirm returned true
}

view Page() {
  <div class="page" on.keydown={commands.hear(event)}>
    <Toolbar/>
    <main>
      <Workbench/>
      <Stage
        pattern={current.session().patterns.last()}
        is_new={current.new_find is not none}
        is_moving={not clock.is_paused}
      />
      <Timeline machine={current.session().machine} diary={current.session().diary}/>
      <Controls session={current.session()}/>
    </main>
    if commands.open_sheet == :book { <Book on.close={commands.close_sheet()}/> }
    if commands.open_sheet == :help { <Help on.close={commands.close_sheet()}/> }
    <dialog.ConfirmDialog/>
    <tooltips.Tooltips/>
  </div>
}

// The whole machine is a button too, for whoever would rather tap where they're looking.
view Workbench() {
  <div class="workbench">
    <div
      class="tappable"
      class.takes-presses={current.session().takes_presses()}
      on.pointerdown={if event.button == 0 { play.tip() }}
    >
      <MachinePicture
        session={current.session()}
        starred={play.advice.exit}
        presses={play.advice.presses}
      />
    </div>
    if current.session().is_over() {
      <Result session={current.session()}/>
    } else if clock.is_paused {
      <Paused/>
    }
  </div>
}
