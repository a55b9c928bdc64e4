// A game's score, and what the juggler is asking for.
import icons { Icon }
import ./names { name_of }
import ./session { Session }

pub view Scoreboard(session: Session) {
  <dl class="scoreboard">
    <div class="score"><dt>"Score"</dt><dd>"{session.scorecard.score()}"</dd></div>
    if session.request() is some(request) {
      <div class="request">
        <dt>"Request"</dt>
        <dd>
          "{name_of(request)} "
          <span class="digits">{request.digits()}</span>
          if session.scorecard.credited.has(request) {
            <span class="tick" role="img" aria-label="Met"><Icon name={icons.check}/></span>
          }
        </dd>
      </div>
    }
  </dl>
}
