import icons { Icon }
import ./clock
import ./commands
import ./pace { Pace }
import ./preferences
import ./progress

pub view Toolbar() {
  <header class="toolbar">
    <h1>"Juggling with a Screw"</h1>
    <div class="segmented" role="group" aria-label="Pace">
      for pace in Pace.all {
        <button aria-pressed={pace == preferences.pace} on.click={preferences.set_pace(pace)}>
          {pace.label}
        </button>
      }
    </div>
    <button class="book-button" aria-label="Pattern book" on.click={commands.run(:book)}>
      <Icon name={icons.book_open}/>
      <span class="words">"Pattern book"</span>
      <span class="found-count">"{progress.found.size}"</span>
    </button>
    <div class="tools">
      <Tool
        label={if clock.is_paused { "Resume" } else { "Pause" }}
        on.press={commands.run(:pause)}
      >
        <Icon name={if clock.is_paused { icons.play } else { icons.pause }}/>
      </Tool>
      <Tool label="New game" on.press={commands.run(:new_game)}>
        <Icon name={icons.rotate_ccw}/>
      </Tool>
      <Tool
        label={if preferences.is_sound_on { "Mute" } else { "Unmute" }}
        on.press={commands.run(:sound)}
      >
        <Icon name={if preferences.is_sound_on { icons.volume_2 } else { icons.volume_x }}/>
      </Tool>
      <Tool label="How to play" on.press={commands.run(:help)}><Icon name={icons.info}/></Tool>
    </div>
  </header>
}

view Tool(label: Str, on.press, children: view()) {
  <button class="ghost icon" aria-label={label} data-tip={label} on.click={on.press()}>
    children()
  </button>
}
