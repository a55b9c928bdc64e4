import ./machine_view { MachinePicture }
import ./play
import ./stage { Stage }
import ./timeline { Timeline }

view Page() {
  <div class="page">
    <header><h1>"Juggling with a Screw"</h1></header>
    <main>
      <div class="workbench"><MachinePicture session={play.session}/></div>
      <div class="controls">
        <Stage pattern={play.session.patterns.last()} is_moving={not play.is_paused}/>
        <Timeline machine={play.session.machine} diary={play.session.diary}/>
        <button on.click={play.start_game()}>"Play"</button>
        <button on.pointerdown={play.tip()}>"Tip"</button>
      </div>
    </main>
  </div>
}
