// How to use the page, and its keys.
import widgets/dialog
import widgets/shortcuts
import ../state/commands

pub view HelpDialog(on.close) {
  <dialog.Dialog aria-label="How it works" on.close={on.close()}>
    <div class="stack">
      <div class="row">
        <h2>"How it works"</h2><button class="primary end" on.click={on.close()}>"Done"</button>
      </div>
      <ol>
        <li>"Enter your table's size and your pieces under “Table and box”."</li>
        <li>
          "Click a loose end, and then pieces in the box, to build a line. Drag a section up to another, and it snaps on."
        </li>
        <li>
          "To have a section the other way round, click one of its pieces and press “Mirror”. Every curve and switch then bends the other way. Each switch is exchanged for one of the other hand and the same size, so you have to own enough of those."
        </li>
        <li>"Click two loose ends to search for spare pieces that join them."</li>
        <li>
          "If nothing fits, press “Try swapping track”. A swap takes up one to three pieces beside the gap, and lays a run that may use them. Point at one to see its run, and a cross on each piece that would go. A large box can take minutes, and “Stop looking” lists what has been found so far."
        </li>
        <li>
          "A swap never takes up a switch. To protect any other piece, such as one that's glued down, click it and press “Keep this piece”."
        </li>
        <li>
          "Look under “Checks” for loops that aren't closed, and curves where cars would scrape."
        </li>
      </ol>
      <shortcuts.Sheet commands={commands.all}/>
    </div>
  </dialog.Dialog>
}
