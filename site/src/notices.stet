// The cards that appear over the machine.
import ./clock
import ./current
import ./names { name_of }
import ./play
import ./session { Session }

pub view Paused() {
  <div class="notice paused">
    <strong>"Paused"</strong>
    <button on.click={clock.toggle_pause()}>"Carry on"</button>
  </div>
}

// The card holds back for a moment, so that the last beat is seen and a stray tap can't hit it.
pub view Result(session: Session) {
  var has_arrived = false

  task arrive {
    await sleep(800ms)
    @has_arrived = true
  }

  if @has_arrived { <ResultCard session={session}/> }
}

view ResultCard(session: Session) {
  <section class="notice result" aria-label="Result">
    <h2>
      if session.has_won { "Bravo!" } else { "Down to one marble" }
    </h2>
    <div class="tally">
      <p class="total">"Score {session.scorecard.score()}"</p>
      <p>"{session.scorecard.met_count()} of {session.scorecard.requests.size} requests met"</p>
      if current.is_new_best {
        <p class="new-best">"New best at {current.counted_pace.label}!"</p>
      }
    </div>
    <p>
      "You kept {session.most_in_play} marbles going, with "
      "{session.clashes.with_noun("clash", "clashes")}."
    </p>
    if session.patterns.is_empty() {
      <p>"Let the crossed-out exits go by. The top one is always safe."</p>
    } else {
      <ul aria-label="Patterns juggled">
        for pattern in session.patterns key pattern.digits() {
          <li>"{name_of(pattern)} " <span class="digits">{pattern.digits()}</span></li>
        }
      </ul>
    }
    <button class="primary" on.click={play.start_game()}>"Play again"</button>
  </section>
}
