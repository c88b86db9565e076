import widgets/dialog
import widgets/shortcuts
import ../state/commands

pub view Help(on.close) {
  <dialog.Dialog class="help" aria-label="How to plan a fence" on.close={on.close()}>
    <h2>"How to plan a fence"</h2>
    <ol>
      <li>
        <strong>"Draw the line. "</strong>
        "Start an empty yard from the Yard menu, and click each corner. "
        "Then click a run to type its exact length."
      </li>
      <li>
        <strong>"Type the heights "</strong>
        "of each corner, and of any dip or hump between them. Call any one place zero. "
        "If you measure down from a level string, type those drops as negative numbers."
      </li>
      <li>
        <strong>"Add gates and trees. "</strong>
        "Posts are spaced around the roots. Drag a post to pin it where you want it."
      </li>
      <li>
        <strong>"Mend what's red, "</strong>
        "and print the lists. Check for buried pipes and your frost depth before you dig."
      </li>
    </ol>
    <p>
      "In a drawing, the arrow keys move what's selected, and Delete removes it. "
      "Tab to a piece and press Enter to type its measurements, or to use the chosen tool on it. "
      "Drag the lawn to pan, and pinch to zoom."
    </p>
    <shortcuts.Sheet commands={commands.general}/>
    <footer><button class="primary" on.click={on.close()}>"Got it"</button></footer>
  </dialog.Dialog>
}
