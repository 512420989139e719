import icons { Icon }
import widgets/dialog
import widgets/shortcuts
import ../keys

pub view Help(on.close) {
  <dialog.Dialog class="help" aria-label="How to play" on.close={on.close()}>
    <header class="dialog-title">
      <h2>"How to play"</h2>
      <button class="ghost icon" aria-label="Close" on.click={on.close()}>
        <Icon name={icons.x}/>
      </button>
    </header>
    <div class="halves">
      <div>
        <p>
          "The quartet is late, and your bass is still on the sidewalk. Get it into the cab and shut every door, in as few moves as you can. Each slide, pivot or swing of a door is one move."
        </p>
        <ul>
          <li>
            <b>"Whoever the bass touches has to move. "</b>
            "They take the first available place on their list. If several are touched, they go in the order that they're listed."
          </li>
          <li>
            <b>"A seat with someone in it is still available, "</b>
            "and they're nudged in turn. It isn't if they've only just moved there, or if the bass ends up on it."
          </li>
          <li>
            <b>"If anyone has nowhere to go, "</b>"the whole move is canceled, and doesn't count."
          </li>
          <li><b>"Bags go on laps, "</b>"and stay there. A lap holds one."</li>
          <li>
            <b>"Striped seatbacks fold "</b>"when the bass crosses them, and that seat is lost."
          </li>
          <li><b>"The neck can go out of the open window. "</b>"The body can't."</li>
          <li><b>"The driver never moves."</b></li>
        </ul>
      </div>
      <div>
        <p>
          "Drag the body to slide the bass, or swing the neck to pivot it. Pull a little way, or point at a button, to preview a move."
        </p>
        <div class="wide-only">
          <shortcuts.Sheet commands={keys.commands}/>
          <p class="muted">"W, A, S and D slide too. Hold Shift to preview a slide or a pivot."</p>
        </div>
      </div>
    </div>
  </dialog.Dialog>
}
