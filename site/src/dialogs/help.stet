// The dialog that explains the game.
import icons { Icon }
import widgets/dialog
import widgets/shortcuts
import ../panel/lifespans { Lifespans }
import ../play/keys
import ../play/placing { coarse_step }
import ../rules/geometry { fewest_corners }
import ../rules/landmarks { generation_years }
import ../rules/walk {
  clearance, edge_margin, furthest_from_border, most_buns, most_stones, most_strikes,
}

pub view Help(on.close) {
  <dialog.Dialog class="help" aria-label="How to play" on.close={on.close()}>
    <header>
      <h2>"How to beat the bounds"</h2>
      <button class="ghost icon" aria-label="Close" on.click={on.close()}>
        <Icon name={icons.x}/>
      </button>
    </header>
    <p>
      "English villagers once taught their children the parish boundary by walking it, and beating its markers with willow wands. "
      "You lead that walk every {generation_years} years, with {most_strikes} strikes to spend."
    </p>
    <p>
      <b>"A spot survives"</b>
      " if its landmark lasts, and a child who saw it struck grows up to remember it. "
      "The children keep wandering off, but each walk has {most_buns} lots of buns that will bring them all back for a strike."
    </p>
    <Lifespans/>
    <p>
      <b>"The next border"</b>
      " goes straight from one surviving spot to the next. With fewer than {fewest_corners}, the parish is lost. "
      "Two strikes near a corner are safer than one, and a landmark a little way off the line can win ground back."
    </p>
    <p>
      <b>"Take back"</b>
      " returns this walk's latest strike to you, with its buns, and halts the procession at that landmark. "
      "Press it again for the strike before. It costs nothing, and works until the years pass. "
      "If the strike set a stone, the stone stays where it is."
    </p>
    <p>
      <b>"Set a stone"</b>
      " to make a corner where there's no landmark. A game has {most_stones} stones, and at most one can be set on a walk. "
      "It must be within {furthest_from_border} units of the border, {edge_margin} or more from the map's edge, {clearance} or more from any landmark or holding, and after your last strike. "
      "It lasts for good, but like any stone it must be struck on each walk, and remembered."
    </p>
    <p>
      <b>"To place it,"</b>
      " press or drag on the lit ground, or use the arrows, which move it by {coarse_step} units, or by 1 with Shift or Fine. "
      "Striking sets it, and spends a strike. Cancel, or Escape, costs nothing."
    </p>
    <p>
      <b>"On the map,"</b>
      " the dots are the ancient border, and a ringed holding is out of its old parish. Taking a neighbour's counts against you too. "
      "For a holding's name, point at it, or tab to the map and press the up and down arrows. "
      "You can double back, but not past a spot that you've struck, unless you take that strike back."
    </p>
    <shortcuts.Sheet commands={keys.commands_in_help}/>
  </dialog.Dialog>
}
