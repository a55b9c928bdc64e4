// The panel under the stage, with the coach's advice, the figures and the big button.
import ./clock
import ./current
import ./names { name_of }
import ./play
import ./preferences
import ./progress
import ./scoreboard { Scoreboard }
import ./session { Session, most_marbles }

pub view Controls(session: Session) {
  <section class="controls" aria-label="Controls">
    if session.mode is :game { <Scoreboard session={session}/> }
    <p class="advice tone-{play.advice.tone.name}" role="status">{play.advice.text}</p>
    match session.mode {
      :game => {
        <Figures session={session}/>
        <div class="buttons"><PlayButtons is_over={session.is_over()}/></div>
      }
      :lesson(pattern) => {
        <dl class="figures">
          <div><dt>"Learning"</dt><dd>{name_of(pattern)}</dd></div>
          <div><dt>"Exits"</dt><dd>{pattern.digits()}</dd></div>
        </dl>
        <div class="buttons"><PlayButtons is_over={false}/><GameButton is_big={false}/></div>
      }
      :demo(pattern) => {
        <div class="buttons">
          <GameButton is_big={true}/>
          <button on.click={play.start_lesson(pattern)}>"Learn this one"</button>
        </div>
      }
    }
  </section>
}

view GameButton(is_big: Bool) {
  if current.has_game_waiting {
    <button class.big={is_big} autofocus={is_big} on.click={play.return_to_game()}>
      "Back to game"
    </button>
  } else {
    <button class.big={is_big} autofocus={is_big} on.click={play.start_game()}>
      if is_big { "Play" } else { "Play a game" }
    </button>
  }
}

view Figures(session: Session) {
  <dl class="figures">
    <div><dt>"In play"</dt><dd>"{session.machine.in_play()} of {most_marbles}"</dd></div>
    <div><dt>"Clean run"</dt><dd>"{session.lamps} of {session.lamp_count()}"</dd></div>
    <div class="best">
      <dt>"Your best"</dt>
      <dd>
        "{progress.best_at(current.counted_pace)} " <small>"at {current.counted_pace.label}"</small>
      </dd>
    </div>
  </dl>
}

// A pointer tips as it goes down, since timing matters. A click that no pointer made comes from the
// keyboard or from a screen reader.
view PlayButtons(is_over: Bool) {
  if preferences.pace == :by_hand {
    <button class="big" disabled={is_over} on.click={clock.turn_by_hand()}>
      "Turn"<kbd aria-hidden="true">"→"</kbd>
    </button>
  }
  <button
    id="tip"
    class="big"
    disabled={is_over}
    on.pointerdown={if event.button == 0 { play.tip() }}
    on.click={if event.click_count == 0 { play.tip() }}
  >
    "Tip"
    <kbd aria-hidden="true">"Space"</kbd>
  </button>
}
