// The rules, in the player's words.
import widgets/shortcuts
import ../commands
import ../game
import ./mark { MarkTag }
import ./panel { Panel }

pub view Help(on.close) {
  <Panel title="How to play" on.close={on.close()}>
    <p class="goal">
      "Bring every balloon over its own field at the same time, in as few drops as you can."
    </p>
    <p class="note"><strong>"{game.puzzle.title}: "</strong>{game.puzzle.note}</p>
    <div class="sheets">
      <div class="stack"><Steps/><TriesAndHints/><SmallPrint/></div>
      <shortcuts.Sheet commands={commands.commands}/>
    </div>
  </Panel>
}

view Steps() {
  <ol>
    <li>
      <strong>"Drop a bag. "</strong>"It's the only move there is. The giver rises one layer."
    </li>
    <li>
      <strong>"The highest balloon directly below catches it, "</strong>
      "and sinks one layer. If there's none, the bag is gone for good."
    </li>
    <li>
      <strong>"Everyone drifts "</strong>
      "one square, each with the wind at its new height. "
      "The side view's arrows point as they would on the map."
    </li>
  </ol>
}

view TriesAndHints() {
  <h3>"Tries and hints"</h3>
  <ul>
    <li>"Each flight remembers your tries, and marks a drop with what they've shown."</li>
    <li><MarkTag mark={:dead_end}/>" You've found that it has no way home. It's still allowed."</li>
    <li><MarkTag mark={:home_in(3)}/>" It starts a way home that you know, of that many drops."</li>
    <li><MarkTag mark={:tried}/>" It leads to squares and bags that you've had before."</li>
    <li>
      <strong>"Tries "</strong>
      "opens a chart of them all. Choose a drop to fly on from there, or forget the tries."
    </li>
    <li>
      <strong>"Hint "</strong>
      "first says whether par, or home, is still in reach, and if not, when it was. "
      "That's free. Press it again to be told the next drop."
    </li>
    <li>
      <strong>"Being told a drop costs a star, "</strong>
      "and Hint shows −★ before you pay. The flight then earns one star fewer, however many drops "
      "you're told, and never fewer than one. That lasts until you forget its tries."
    </li>
  </ul>
}

view SmallPrint() {
  <h3>"The small print"</h3>
  <ul>
    <li>"The mountains stop any drift that would leave the valley."</li>
    <li>"A fifth bag would ground a balloon, so that drop isn't allowed."</li>
    <li>"If two balloons below are level, the one whose button comes first catches the bag."</li>
    <li>
      "The side view outlines each true stack. Others that look stacked are in different rows."
    </li>
    <li>"Point at a balloon, or Tab to its button, to see its drop before you make it."</li>
    <li>
      "Par is the fewest drops possible, and earns three stars. One or two over par earns two."
    </li>
  </ul>
}
