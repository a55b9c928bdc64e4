// The pattern book, which lists the classics and whatever else the player has found.
import icons { Icon }
import widgets/dialog
import ./lookup { look_up }
import ./names { classics, name_of }
import ./pattern { Pattern }
import ./play
import ./progress
import ./scorecard { worth }
import ./session { most_marbles }

live inventions = progress.found.keys().filter(pattern => not classics.has(pattern))
live listed = classics + @inventions

pub view Book(on.close) {
  live classics_found = classics.count(pattern => progress.found.has(pattern))

  <dialog.Dialog class="book" aria-label="Pattern book" on.close={on.close()}>
    <header>
      <hgroup>
        <h2>"Pattern book"</h2>
        <p>
          "You've juggled {@classics_found} of the {classics.size} classics, "
          "and {@inventions.size} of your own."
        </p>
        if progress.most_marbles > 0 {
          <p>"You've kept {progress.most_marbles.with_noun("marble", "marbles")} going."</p>
        }
      </hgroup>
      <button class="ghost icon" aria-label="Close" on.click={on.close()}>
        <Icon name={icons.x}/>
      </button>
    </header>
    <TryPattern on.choose={on.close()}/>
    for marbles in 1..=most_marbles {
      patterns = @listed.filter(pattern => pattern.marbles() == marbles)
      if patterns.is_empty() { continue }
      <h3>{marbles.with_noun("marble", "marbles")}</h3>
      <ul>
        for pattern in patterns key pattern.digits() {
          <Card pattern={pattern} on.choose={on.close()}/>
        }
      </ul>
    }
  </dialog.Dialog>
}

view TryPattern(on.choose) {
  var typed = ""
  live answer = look_up(@typed)

  <div class="try">
    <label>
      "Try a pattern"
      <input inputmode="numeric" autocomplete="off" aria-describedby="reason" value={edit @typed}/>
    </label>
    // This is here even when it's empty, so that a screen reader hears it change.
    <p id="reason" role="status">
      if @answer is :refused(reason) { {reason.text} }
    </p>
    if @answer is :found(pattern) {
      <ul><Card pattern={pattern} shows_worth={true} on.choose={on.choose()}/></ul>
    }
  </div>
}

view Card(pattern: Pattern, shows_worth: Bool = false, on.choose) {
  live is_found = progress.found.has(pattern)
  live name = name_of(pattern)

  <li class.found={@is_found}>
    <h4>{@name}</h4>
    <span class="digits">{pattern.digits()}</span>
    if shows_worth {
      <p class="worth">"{pattern.marbles()} marbles, worth {worth(pattern)}"</p>
    }
    <Braid pattern={pattern}/>
    <div class="actions">
      <button
        class="small"
        aria-label="Watch {@name}"
        on.click={
          on.choose()
          play.start_demo(pattern)
        }
      >
        "Watch"
      </button>
      <button
        class="small"
        aria-label="Learn {@name}"
        on.click={
          on.choose()
          play.start_lesson(pattern)
        }
      >
        "Learn"
      </button>
      if @is_found {
        <span class="stamp"><Icon name={icons.check}/>"Juggled"</span>
      }
    </div>
  </li>
}

// The pattern as the timeline would draw it, with a color for each length of trip.
view Braid(pattern: Pattern) {
  <svg viewBox="0 -42 200 45" aria-hidden="true">
    for beat in -9..15 {
      trip: Int = pattern.trip_on(beat)
      if trip == 0 { continue }
      <path class="color-{trip - 1}" d="M{beat * 14} 0 q{trip * 7} {-8 - trip * 8} {trip * 14} 0"/>
    }
  </svg>
}
