import icons { Icon }
import ./book { Book }
import ./controls { Controls }
import ./machine_view { MachinePicture }
import ./notices { Paused, Result }
import ./play
import ./progress
import ./stage { Stage }
import ./timeline { Timeline }

var is_book_open = false

fn open_book() {
  play.wait_for_player()
  @is_book_open = true
}

view Page() {
  <div class="page">
    <header>
      <h1>"Juggling with a Screw"</h1>
      <button aria-label="Pattern book" on.click={open_book()}>
        <Icon name={icons.book_open}/>
        <span class="wide-only">"Pattern book"</span>
        <span class="badge found-count">"{progress.found.size}"</span>
      </button>
      <button
        class="ghost icon"
        aria-label={if play.is_paused { "Resume" } else { "Pause" }}
        on.click={play.toggle_pause()}
      >
        <Icon name={if play.is_paused { icons.play } else { icons.pause }}/>
      </button>
    </header>
    <main>
      <Workbench/>
      <Stage
        pattern={play.session.patterns.last()}
        is_new={play.new_find is not none}
        is_moving={not play.is_paused}
      />
      <Timeline machine={play.session.machine} diary={play.session.diary}/>
      <Controls session={play.session}/>
    </main>
    if @is_book_open { <Book on.close={@is_book_open = false}/> }
  </div>
}

// The whole machine is a button too, for whoever would rather tap where they're looking.
view Workbench() {
  <div class="workbench">
    <div class="tappable" on.pointerdown={if event.button == 0 { play.tip() }}>
      <MachinePicture session={play.session}/>
    </div>
    if play.session.is_over() {
      <Result session={play.session}/>
    } else if play.is_paused {
      <Paused/>
    }
  </div>
}
