import icons { Icon }
import widgets/dialog
import widgets/shortcuts
import ../state/commands

pub view HelpButton() {
  var is_open = false

  <button
    class="ghost icon"
    aria-label="How it works"
    data-tip="How it works"
    on.click={@is_open = true}
  >
    <Icon name={icons.info}/>
  </button>
  if @is_open { <Help on.close={@is_open = false}/> }
}

view Help(on.close) {
  <dialog.Dialog class="help" aria-labelledby="help-title" on.close={on.close()}>
    <header>
      <h2 id="help-title">"Ferns made of ferns"</h2>
      <button class="ghost icon" aria-label="Close" on.click={on.close()}>
        <Icon name={icons.x}/>
      </button>
    </header>
    <p>
      "Water that seeps through limestone leaves dark stains, which are often taken for fossil ferns. "
      "Here, each frame holds a shrunken copy of the whole picture. A point hops from frame to frame "
      "at random, and the stone darkens wherever it lands most."
    </p>
    <p>
      <strong>"Shape it. "</strong>
      "Drag a frame to move it. Its round knob turns and resizes it, and its two diamonds skew it. "
      "A frame has to shrink in every direction, so it stops growing at 95%."
    </p>
    <p>
      <strong>"Breed it. "</strong>
      "Pick a mutation, and then one of its own. Lock the frames that you want to keep. Only those "
      "mutations whose coverage is in your range are offered. Coverage is the share of the stain "
      "that's solid, with no bare stone right beside it. Darker parts count for more."
    </p>
    <p>
      <strong>"Look back. "</strong>
      "Last brood shows the mutations that were there when you last picked one or pressed Breed "
      "again. Pick another from it, or press it again to compare."
    </p>
    <p>
      <strong>"Cross it. "</strong>
      "Choose a starter or a favorite as a mate. Each of your frames pairs with the most alike of "
      "the mate's, and a hybrid takes one from each pair. It always takes those that you've locked."
    </p>
    <p>
      <strong>"Split it. "</strong>
      "A real slab opens like a book, with the stain on both faces. Save yours as a picture."
    </p>
    <shortcuts.Sheet class="wide-only" commands={commands.all}/>
  </dialog.Dialog>
}
