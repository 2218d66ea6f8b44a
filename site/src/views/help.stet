import widgets/dialog
import widgets/shortcuts

import ../commands

pub view Help(on.close) {
  <dialog.Dialog class="help light" aria-label="How to play" on.close={on.close()}>
    <h2 tabindex="-1" autofocus>"How to play"</h2>
    <p>
      "Each crease either stands up as a " <b class="ridge">"ridge"</b> " or dips as a "
      <b class="valley">"valley"</b> ". A few are pinned for you. Click the others to label them, "
      "on the napkin or in the close-up. A right click goes straight to a valley."
    </p>
    <h3>"Wherever creases meet inside the napkin"</h3>
    <ol>
      <li>"Ridges and valleys differ in number by two: 3 and 1, or 4 and 2, or 5 and 3."</li>
      <li>"A wedge narrower than both its neighbors lies between one ridge and one valley."</li>
    </ol>
    <p>
      "Each napkin has one answer, and you never have to guess. Up to dinner size, there’s always "
      "a point that settles a crease. At a banquet, you’ll sometimes have to try a crease both "
      "ways, and follow each until one breaks a rule."
    </p>
    <h3>"Trying a crease in pencil"</h3>
    <p>
      "Press “Try it”, and you write in pencil, which is drawn in a white sleeve. Your earlier labels "
      "are sure, and stay as they are. The first crease that you pencil is your guess, and has a dark "
      "blot. Clearing it clears all the pencil."
    </p>
    <ul>
      <li><b>"Rub out"</b> " removes the pencil."</li>
      <li><b>"Keep"</b> " makes it all sure, right or wrong."</li>
      <li>
        <b>"Conclude"</b>
        " removes it, and gives your guess the opposite label, as sure. For that, "
        "the guess and the pencil that it forces must break a point, and your sure labels alone must "
        "break none. A label is forced if its opposite would break a point."
      </li>
    </ul>
    <h3>"Sending a napkin"</h3>
    <p>
      "Press “Copy link”, the button with the chain, for a link to this napkin as it stands, pencil "
      "and all. Opening it replaces the opener’s labels on that napkin, and Undo brings theirs back."
    </p>
    <h3>"What “lies flat” means"</h3>
    <p>
      "It means that a small circle of cloth around that one point can be folded flat. It says "
      "nothing about the whole napkin, whose distant layers might get in each other’s way."
    </p>
    <h3>"Keys"</h3>
    <p>
      "The arrows move between points, and 1 to 8 label the creases in the close-up. If you reach "
      "the sizes by the Tab key, Left and Right change the size."
    </p>
    <shortcuts.Sheet commands={commands.named_keys()}/>
    <footer><button class="primary" on.click={on.close()}>"Back to the table"</button></footer>
  </dialog.Dialog>
}
