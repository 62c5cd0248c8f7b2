// How to play, and the list of keys.
import widgets/dialog
import widgets/shortcuts
import ./controls
import ./keys

pub view Help() {
  <dialog.Dialog class="help" aria-label="How to play" on.close={controls.close_help()}>
    <h2 tabindex="-1" autofocus>"How to play"</h2>
    <ul>
      <li>
        "Press the ground under the high side, and the drill takes five grains. Hold to go on biting. A bite near the edge turns the tower most."
      </li>
      <li>
        "The tower follows only as the cavity closes. That takes a day or two in yellow sand, and up to 20 days in red clay."
      </li>
      <li>
        "Stop drill calls off every bite that hasn't been made yet, even the one that the drill is on its way to. It also sends the engineer away and ends a hold. Bites already made stay made."
      </li>
      <li>
        "The line under the advice describes a bite at your aim: whether it has any clay, and about how far it would turn the tower. “Low side!” warns that it's on the side that the tower leans toward."
      </li>
      <li>
        "Survey tells what the tower will do if it's left alone, up to 60 days ahead, and dashes that on the pendulum's trace. Ordering or calling off a bite, or a weight going on or off, puts it out of date. Surveys are unlimited, but they're counted."
      </li>
      <li>
        "Past 1° the tower creeps further by itself, and at 8° it falls. Weights slow the creep."
      </li>
      <li>
        "It's declared safe after 21 days within 0.5° of upright, moving no more than 0.01° a day, with no weights and no drilling."
      </li>
    </ul>
    <shortcuts.Sheet commands={keys.commands}/>
    <button class="primary" on.click={controls.close_help()}>"Back to the tower"</button>
  </dialog.Dialog>
}
