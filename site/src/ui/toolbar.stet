// The buttons along the bottom of the window, and the caption that explains the picture.
import icons { Drawing, Icon }
import ../strokes { Tool }
import ./commands { Command }
import ./garden
import ./stage

pub view Toolbar() {
  <div class="toolbar panel" role="group" aria-label="The gardener's tools">
    <Button command={:fertilize} icon={icons.sparkles} is_on={garden.tool == :fertilizer}/>
    <Button command={:cut} icon={icons.shovel} is_on={garden.tool == :spade}/>
    <Button command={:move} icon={icons.hand} is_on={garden.tool == :hand}/>
    <Button command={:inspect} icon={icons.search} is_on={garden.tool == :loupe}/>
    <Button
      command={:undo}
      icon={icons.undo_2}
      is_on={none}
      disabled={stage.is_pouring or not garden.is_undo_offered}
    />
    <hr/>
    <Button command={:prices} icon={icons.radio} is_on={garden.shows_prices}/>
    <Button command={:pause} icon={icons.pause} is_on={garden.pace == :paused}/>
    <Button command={:hurry} icon={icons.fast_forward} is_on={garden.pace == :fast}/>
    <Button command={:about} icon={icons.info} is_on={none}/>
  </div>
}

view Button(command: Command, icon: Drawing, is_on: Bool?, ...button) {
  <button class="ghost" aria-pressed={is_on} on.click={commands.run(command)} ...>
    <Icon name={icon}/><span>{command.label}</span>
  </button>
}

pub view Caption() {
  <div class="caption">
    if garden.shows_prices {
      <p>
        <b class="gold">"Gold"</b> " threads know of a good price, "
        <b class="green">"green"</b> " of a middling one, "
        <b class="blue">"blue"</b> " of a poor one, and "
        <b class="red">"red"</b> " of none."
      </p>
    } else {
      <p>
        "Tips trade "
        <b class="violet">"phosphorus"</b>
        " to the roots for "
        <b class="gold">"sugar"</b> "."
      </p>
    }

    <p>{advice(garden.tool)}</p>
  </div>
}

table advice(tool: Tool) -> Str {
  :fertilizer => "Tap a tree to shade it. Drag in the soil to fertilize it."
  :spade      => "Tap a tree to shade it. Drag across a cord to cut it."
  :hand       => "Tap a tree to shade it. Drag to look around, and scroll to zoom."
  :loupe      => "Tap a tree, a root or a tip to inspect it. Drag to look around."
}
