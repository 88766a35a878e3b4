// A link that the browser wouldn't copy, from Copy link or Share this map.
import browser
import widgets/dialog
import ../sharing

pub view UncopiedLink(address: Str) {
  <dialog.Dialog class="uncopied-link" aria-label="Copy the link" on.close={sharing.dismiss_link()}>
    <label>
      "This browser wouldn't copy the link, so here it is to copy yourself."
      <textarea readonly autofocus value={address} on.mount={element.select()}></textarea>
    </label>
    <button on.click={sharing.dismiss_link()}>"Done"</button>
  </dialog.Dialog>
}
