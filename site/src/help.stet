import icons { Icon }
import widgets/dialog
import widgets/shortcuts
import ./commands { commands }

pub view Help() {
  var is_open = false

  <button
    class="ghost icon"
    aria-label="How to play"
    data-tip="How to play"
    on.click={@is_open = true}
  >
    <Icon name={icons.circle_question_mark}/>
  </button>
  if @is_open {
    <dialog.Dialog class="help" aria-label="Instructions" on.close={@is_open = false}>
      <h2 tabindex="-1" autofocus>"How to play"</h2>
      <div class="columns">
        <div class="wide"><Rules/></div>
        <div>
          <shortcuts.Sheet commands={commands}/>
          <p class="muted">
            "Tab goes from pin to pin. With the Move tool, the arrows nudge that pin. With the "
            "others, they move a crosshair, and Enter clicks there. Shift takes longer steps. "
            "On the Scout’s map, the arrows go from mark to mark, and Enter chooses one."
          </p>
        </div>
      </div>
      <button class="primary" on.click={@is_open = false}>"Back to the bench"</button>
    </dialog.Dialog>
  }
}

view Rules() {
  <ol>
    <li>
      <strong>"Build a leg. "</strong>
      "Join rods to the crank, and to anchors on the body. Each new joint needs two rods. Mark one "
      "as the hoof, and the green loop shows where it goes."
    </li>
    <li>
      <strong>"Rods never stretch. "</strong>
      "If they can’t follow the crank all the way round, the leg jams. The rods that stop it are "
      "striped red and white."
    </li>
    <li>
      <strong>"Come down onto a ledge. "</strong>
      "That’s the only way to grip. The hoof then hauls the body straight up, until it lifts or "
      "skids off the end. On its way up it swings clear of ledges, but not of icicles."
    </li>
    <li>
      <strong>"Take turns. "</strong>
      "The ibex gets four copies of your leg. Delay them so that one takes hold before another lets go."
    </li>
    <li>
      <strong>"Learn from the fall. "</strong>
      "The replay stops at the nearest miss, and stays there while you reshape the loop."
    </li>
    <li>
      <strong>"Send the Scout. "</strong>
      "Pick a pin with the Scout tool, or press Scout beside a delay. Each mark on the map tells how "
      "a climb would go with just that change. Point at one to read it, and click to choose it. "
      "Only a real climb wins a medal."
    </li>
    <li>
      <strong>"Bring back your best. "</strong>
      "Press a result in the Medals panel, and the leg and timing that made it go back on the board. "
      "If your fastest climb isn’t your cheapest, both are there. Undo returns to what you had."
    </li>
  </ol>
}
