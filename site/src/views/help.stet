// How to play, and how to read the chart.
import widgets/dialog
import widgets/shortcuts
import ../commands
import ../rules/light { all_red }

pub view Help() {
  <dialog.Dialog class="help dark" aria-label="How to play" on.close={commands.close_help()}>
    <h2 tabindex="-1" autofocus>"How to play"</h2>
    <p>
      "Each dial sets the second at which its light turns green. Drag the dial round, or drag its "
      "stripes along the chart. The arrow keys turn it by a second, or by five with Shift. A green "
      "never gets longer or shorter."
    </p>
    <Legend/>
    <p>
      "Your score is your narrowest ribbon. Where two avenues cross they share a purple dial, "
      "and take turns at green, with {all_red} seconds of red for both in between."
    </p>
    <shortcuts.Sheet commands={commands.all}/>
    <button class="primary" on.click={commands.close_help()}>"Back to the lights"</button>
  </dialog.Dialog>
}

pub view Legend() {
  <ul class="legend">
    <Entry title="Stripes" text="are one light's red and green, as time goes by.">
      <path class="green" d="M 22 0 V 32"/>
      <path class="red" d="M 22 0 v 8 m 0 14 v 10"/>
    </Entry>
    <Entry title="Rays" text="are drives that might be made. A red cuts them off.">
      <path class="rays" d="M 0 1 l 29 12 M 0 6 l 29 12 M 0 11 l 29 12 M 0 16 l 29 12"/>
      <path class="red" d="M 33 8 v 24"/>
    </Entry>
    <Entry title="A ribbon" text="is the widest band that clears every light.">
      <path class="ribbon" d="M 0 1 l 44 18 v 12 l -44 -18 Z"/>
    </Entry>
    <Entry
      title="Colored cars"
      text="set off inside a ribbon, and never stop. Gray ones take their chances."
    >
      <rect class="rider" x="17" y="4" width="20" height="10" rx="4"/>
      <rect class="straggler" x="7" y="18" width="20" height="10" rx="4"/>
    </Entry>
  </ul>
}

view Entry(title: Str, text: Str, children: view()) {
  <li>
    <svg viewBox="0 0 44 32" aria-hidden="true">children()</svg>
    <span><strong>{title}</strong>" {text}"</span>
  </li>
}
