import icons { Icon }
import widgets/dialog
import widgets/shortcuts
import ./commands

pub view Help(on.close) {
  <dialog.Dialog class="help" aria-label="How to play" on.close={on.close()}>
    <header>
      <h2>"How to play"</h2>
      <button class="ghost icon" aria-label="Close" on.click={on.close()}>
        <Icon name={icons.x}/>
      </button>
    </header>
    <ol>
      <li>
        <strong>"Tip. "</strong>
        "The screw lifts each marble past the exits, and a press tips the highest marble out at the "
        "one that's lit. Odd exits come on the beat, and even ones between beats."
      </li>
      <li>
        <strong>"Count. "</strong>
        "An exit's number is the whole trip: a marble that takes exit 5 is back at the intake five "
        "beats after it went in. On its ramp it passes one stud on each beat."
      </li>
      <li>
        <strong>"Don't clash. "</strong>
        "The intake accepts one marble on each beat. If two come together, one is lost, and the game "
        "ends when only one is left. An exit that would cause a clash is crossed out."
      </li>
      <li>
        <strong>"Fill the gaps. "</strong>
        "A catch lights a lamp, an empty beat puts one out, and a clash puts them all out. Light the "
        "row to earn a marble, and light it with nine in play to win."
      </li>
      <li>
        <strong>"Repeat yourself. "</strong>
        "Go through the same exits twice or more, using every marble, and the juggler will name the "
        "pattern once they're safely back. Try 4, 2, 3. Real jugglers write it the same way."
      </li>
      <li>
        <strong>"Score. "</strong>
        "A pattern is worth 10 × its marbles × its different digits, so 3 is worth 30 and 423 is "
        "worth 90. Each counts once in a game, and only your best three for each number of marbles."
      </li>
      <li>
        <strong>"Take requests. "</strong>
        "The juggler asks for a pattern at each number of marbles from three to eight. Meet it for "
        "100 more, and your next game asks for the next on the list. The star shows the way, and ×2 "
        "beside it means two quick presses."
      </li>
      <li>
        <strong>"Try a pattern. "</strong>
        "Type any pattern's digits in the box at the top of the pattern book to see what it's worth, "
        "and to watch or learn it. It goes in your book once you've juggled it."
      </li>
    </ol>
    <p>
      "For time to think, set the pace to By hand, and turn the screw yourself. Each pace has its own "
      "best score, and a game counts for the easiest one at which you've tipped a marble."
    </p>
    <shortcuts.Sheet class="wide-only" commands={commands.all}/>
  </dialog.Dialog>
}
