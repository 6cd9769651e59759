// How to use the page, and its keys.
import widgets/dialog
import widgets/shortcuts
import ../state/commands

pub view HelpDialog(on.close) {
  <dialog.Dialog aria-label="How it works" on.close={on.close()}>
    <div class="stack">
      <div class="row">
        <h2>"How it works"</h2><button class="primary end" on.click={on.close()}>"Done"</button>
      </div>
      <ol>
        <li>"Enter your table's size and your pieces under “Table and box”."</li>
        <li>
          "Click a loose end, and then pieces in the box, to build a line. Drag a section up to another, and it snaps on."
        </li>
        <li>"Click two loose ends to search for spare pieces that join them."</li>
        <li>
          "Look under “Checks” for loops that aren't closed, and curves where cars would scrape."
        </li>
      </ol>
      <shortcuts.Sheet commands={commands.all}/>
    </div>
  </dialog.Dialog>
}
