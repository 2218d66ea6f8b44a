// Shows a link that the browser wouldn't copy. A click outside doesn't close it, since that may be
// the second half of a double click.
import browser
import widgets/dialog

pub view Uncopied(link: Str, on.close) {
  <dialog.AlertDialog
    class="uncopied light"
    aria-label="Copy the link by hand"
    on.close={on.close()}
  >
    <p>"This browser wouldn’t copy the link, so here it is to copy by hand."</p>
    <textarea
      aria-label="Link"
      readonly
      autofocus
      value={link}
      on.mount={element.select()}
    ></textarea>
    <footer><button class="primary" on.click={on.close()}>"Back to the table"</button></footer>
  </dialog.AlertDialog>
}
