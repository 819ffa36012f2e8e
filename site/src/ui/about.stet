// The dialog that tells the story, and lists the keys.
import widgets/dialog
import widgets/shortcuts
import ./commands
import ./garden

fn replant() {
  garden.replant()
  commands.run(:about)
}

pub view About() {
  <dialog.Dialog class="about" aria-label="About the market" on.close={commands.run(:about)}>
    <h2>"The Market Under the Orchard"</h2>
    <p>
      "A hundred thousand fungal tips dig " <b class="violet">"phosphorus"</b>
      " out of the soil, and sell it to the roots for " <b class="gold">"sugar"</b>
      ". Each root haggles for itself, and bids more the less it has. News of its price runs out "
      "along the threads, and the tips turn toward the best that they hear."
    </p>
    <p>
      "Sugar pays for every thread, so busy ones thicken into cords and neglected ones wither. The "
      "trees fill their almonds with phosphorus, and worms bury the almonds that fall."
    </p>
    <ul>
      <li>"Shade a tree. It stops bidding and sells off its crop, and the violet turns around."</li>
      <li>"Fertilize among a tree's lowest roots, and watch the news bring a crowd."</li>
      <li>
        "Inspect a violet tip on a cord, and follow it to market. Then inspect the root that paid."
      </li>
      <li>"Turn on Prices, and cut a ring around a busy pocket."</li>
      <li>"Scroll, pinch or press + to get close enough to follow one grain."</li>
    </ul>
    <details>
      <summary>"Keys"</summary>
      <p>"The arrows move the view, + and - zoom, and 0 zooms all the way out."</p>
      <p>"Undo takes back your last pour of fertilizer, for 30 of the orchard's seconds."</p>
      <shortcuts.Sheet commands={commands.all_shortcuts()}/>
    </details>
    <div class="row">
      <button on.click={replant()}>"Plant a new orchard"</button>
      <button class="primary end" autofocus on.click={commands.run(:about)}>"Close"</button>
    </div>
  </dialog.Dialog>
}
