import widgets/dialog
import widgets/shortcuts
import ./keys
import ./state

pub view Help() {
  <dialog.Dialog class="help dark" aria-label="How to rake" on.close={state.show_help(false)}>
    // Otherwise the button at the end would get the focus, and be scrolled into view.
    <h2 tabindex="-1" autofocus>"How to rake"</h2>
    <p>
      "Drag slowly alongside a stone, an island, a furrow or the rim. The rake eases into line with the nearest, "
      "and a row of dots shows which that is. To get free, pull clearly away."
    </p>
    <p>
      "Stones that stand too close for your rake to pass between are one island, and it goes round them all. "
      "As you carry a stone, dots show the shore that it would make. "
      "To rake inside a shore, put the rake down there."
    </p>
    <p>
      "The rake finds its own way round a stone or an island that has room on one side, "
      "and past the end of a fence. A fence right across its way stops it."
    </p>
    <p>
      "Furrows that you can see guide the rake from either side, so if a stroke slips, "
      "rub it out with the trowel and try again."
    </p>
    <p>"The breeze wears the pattern down in a minute or so, except behind a fence."</p>
    <p>
      "Your garden is kept in this browser as you go, and will be here at your next break. "
      "It never leaves your device. With two tabs open, the one whose sand, stones or fences "
      "you changed last is kept. The other's breeze and light never replace it."
    </p>
    <h3>"With the keyboard"</h3>
    <p>
      "Tab to the tray. The arrow keys move your hand, which a dot marks. "
      "Space puts it down or lifts it. Escape closes this help."
    </p>
    <p>
      "The keys 3, 5 and 7 choose that many teeth, even in the middle of a stroke. "
      "A wider rake waits until there's room for it."
    </p>
    <shortcuts.Sheet commands={keys.commands}/>
    <footer>
      <button class="primary" on.click={state.show_help(false)}>"Back to the sand"</button>
    </footer>
  </dialog.Dialog>
}
