// How to play.
import widgets/dialog
import widgets/shortcuts
import ./keys
import ./rules/heat { glide_point }

pub view Help(on.close) {
  <dialog.Dialog class="help" aria-label="How to play" on.close={on.close()}>
    // The button is at the top, since a dialog that's too long opens wherever its focus is.
    <header>
      <h2>"How to play"</h2>
      <button class="primary" autofocus on.click={on.close()}>"Back to the griddle"</button>
    </header>
    <p>
      "On a very hot pan, water floats on its own steam, and lasts far longer than on a merely hot one. "
      "Get one drop into the cup of flour, with the right amount of water left."
    </p>
    <div class="halves">
      <ul>
        <li>
          <b>"Pull back"</b>
          " anywhere on the griddle, and let go. Set the size by the slider or the wheel."
        </li>
        <li>
          <b>"Glowing metal"</b>
          " is {glide_point}°C or more, and a drop glides on it. On blue metal it sizzles away."
        </li>
        <li><b>"Ridges"</b> " push a gliding drop along, and " <b>"rims"</b> " turn it."</li>
        <li>
          <b>"Drops merge"</b>
          " when they touch. One that stops on hot metal waits for your next flick."
        </li>
        <li>
          <b>"Every passage cools the metal,"</b>
          " but not until the shot is over, so the whole shot meets the heat that you aimed over. "
          "Till then, a wet streak marks its path. Metal under a resting drop cools once the drop "
          "has gone, and it all stays cool until you reheat it and start the dish again."
        </li>
        <li>
          <b>"Three stars:"</b>
          " one for dough, one for keeping to par, and one for the ideal amount."
        </li>
        <li>
          <b>"A banquet"</b>
          " has two to four lettered cups, each with its own range. Fill them in any order, but plan "
          "around your trails: the metal isn't reheated in between. A cup that makes dough is lifted "
          "off, and drops can cross its place. The stars come with the last cup: for filling them "
          "all, for par, and for every ideal. Reheat opens every cup again, and each one's row on "
          "the ticket has a button that sets the dials to the flick that last filled it."
        </li>
        <li>
          <b>"Your round is kept"</b>
          " in this browser, with your stars. Come back, and you have the dish, its griddle and "
          "flicks, each cup's kept shot, and your size, aim and power, but not the chef's advice or "
          "the probe. Only one round is kept, from the tab that you last played in, so Reheat or "
          "another dish replaces it."
        </li>
        <li>
          <b>"Space"</b>
          " flicks, whatever you clicked last. It presses a button only in a dialog, on the card of "
          "stars, or if you reached it by Tab and haven't since clicked, closed a dialog, or set "
          "the size, aim or power by key. "
          <b>"Enter"</b>
          " always presses the button that has the focus."
        </li>
      </ul>
      <shortcuts.Sheet commands={keys.commands}/>
    </div>
  </dialog.Dialog>
}
