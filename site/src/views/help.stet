// What's going on, and how to play.
import widgets/dialog
import widgets/shortcuts { Command }

pub view Help<T: Copy + Equal + Owned>(commands: [Command<T>], on.close) {
  <dialog.Dialog class="help" aria-labelledby="help" on.close={on.close()}>
    <h2 id="help" tabindex="-1" autofocus>"Why notes attract"</h2>
    <p>
      "A tone is a stack of overtones. When two of them lie close without matching, they beat, and "
      "that sounds rough. The landscape adds up that roughness for every pitch that a bead could "
      "take. Its sharp valleys are where overtones line up, so a voice with other overtones has "
      "other harmonies."
    </p>
    <p>
      "The landscape is the one felt by the loose bead that you touched last, and the other beads "
      "make it. Valleys are named from the lowest of those, by a ratio such as 3:2, or in cents (¢), "
      "which are hundredths of a semitone."
    </p>
    <h3>"Beads"</h3>
    <ul>
      <li>"Press an empty spot to drop a bead, and drag one to push it uphill."</li>
      <li>
        "Double-click a bead to pin it. To pin it on a hill, hold it there, and press Space or tap "
        "its pin button with another finger. If you hold several, Space pins the last that you took."
      </li>
      <li>
        "Tab to a bead, and the arrows hop between valleys, Enter pins it and Delete removes it."
      </li>
      <li>"Hold Shift, and the arrows push it uphill. Let go of Shift, and it rolls."</li>
      <li>
        "Piano tuning puts each bead on its nearest piano key, unless it's pinned or in your hand. "
        "They wait there for two seconds, so that you can hear them beat, and then roll. Press it "
        "again to listen for longer. Taking hold of a bead, moving one with the arrows or dropping "
        "one ends the wait."
      </li>
    </ul>
    <h3>"Voice"</h3>
    <p>"To bend an overtone, first click its bar, or tab to that and press Enter."</p>
    <h3>"Scales"</h3>
    <ul>
      <li>
        "Each capture replaces Latest capture. Keep copies the chosen scale to the shelf, with its "
        "root and voice. This browser's tabs share the shelf."
      </li>
      <li>
        "Press a scale's name to choose it for this tab. The pencil beside a kept one renames it, "
        "and the cross removes it. Tab reaches them all, and Enter presses one."
      </li>
      <li>
        "Copy scale link sends the chosen scale. Whoever opens the link can play it and keep it, and "
        "their beads stay as they were."
      </li>
      <li>
        "Export downloads it as a Scala tuning. A synthesizer repeats a tuning at its last note, so "
        "you first pick two keys, From and a higher To."
      </li>
    </ul>
    <h3>"Keys"</h3>
    <p>"The top row of letters, from Q to ], plays the chosen scale."</p>
    <p>
      "Outside that row, each shortcut below works by its letter, and also by its place on a US "
      "keyboard."
    </p>
    <shortcuts.Sheet commands={commands}/>
    <footer><button on.click={on.close()}>"Close"</button></footer>
  </dialog.Dialog>
}
