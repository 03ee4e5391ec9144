// The dialog that gives the rules.
import icons { Icon }
import widgets/dialog { Dialog }
import widgets/shortcuts
import ./commands
import ./dancers { DancingRing }
import ./geometry { Point, tolerance }
import ./ring { Ring, fewest_dancers, most_dancers, radius_for, radius_per_dancer }

pub view Help(on.close) {
  <Dialog class="help" aria-label="How to play" on.close={on.close()}>
    <header>
      <h2>"How to play"</h2>
      <button class="ghost icon" aria-label="Close" on.click={on.close()}>
        <Icon name={icons.x}/>
      </button>
    </header>
    <p>
      "Partner rings, joined by a dashed cord, want to clap hands as they pass. Make every pair just touch, and the whole square turns."
    </p>
    <div class="examples">
      <Example gap={-40} caption="Overlapping"/>
      <Example gap={tolerance / 2} caption="Touching: 0 to {tolerance} cm"/>
      <Example gap={70} caption="Too far apart"/>
    </div>
    <ul>
      <li><b>"Move a ring"</b>" by dragging its middle. One with a maypole stays where it is."</li>
      <li>
        <b>"Move a dancer"</b>
        " by dragging them to another ring, or tap one ring and then another. Each dancer adds {radius_per_dancer} cm to a ring's radius, and a ring has {fewest_dancers} to {most_dancers}."
      </li>
      <li>
        <b>"Keep clear"</b>
        " of the tower, the houses, the trees, the wells and the stalls. Rings that aren't partners mustn't touch."
      </li>
      <li>
        <b>"See who partners whom"</b>
        " by pointing at, tapping or focusing a ring, or a row of the checklist."
      </li>
      <li>
        <b>"Earn stars"</b>
        " for finishing, for taking no hints, and for moving no more dancers than par. Moving rings is free, and Undo takes a move off your score."
      </li>
      <li>
        <b>"By keyboard,"</b>
        " Tab to a ring. Enter taps it and the arrows move it, in small steps with Shift. Escape lets go."
      </li>
    </ul>
    <h3>"The workshop"</h3>
    <ul>
      <li>
        <b>"Make a dance"</b>
        " from All dances, or Remix one that you've won. First arrange the finished square: add rings and landmarks, drag them, and tap one to change or remove it. Rings that touch are partners."
      </li>
      <li>
        <b>"Avoid odd loops."</b>
        " Partners turn opposite ways, like gears, so a loop of three, five or any odd number of rings would jam. Link all the rings, let nothing overlap, and give two partners maypoles. Leave dancers free to move, so not every ring has {fewest_dancers}, or {most_dancers}."
      </li>
      <li>
        <b>"Set the start"</b>
        " by scrambling your square, until two partners at maypoles are apart or overlapping. Then Finish, and copy the address for a friend."
      </li>
      <li>
        <b>"Rename"</b>
        " any homemade dance with the button beside its title. It keeps your progress and gets a new address. The old address still gives the old title."
      </li>
      <li>
        <b>"By keyboard,"</b>
        " Tab to a ring or a landmark. The arrows move it, Enter selects it and Delete removes it. Plus and minus change a ring's dancers, and M its maypole."
      </li>
    </ul>
    <shortcuts.Sheet commands={commands.keyed}/>
  </Dialog>
}

view Example(gap: Int, caption: Str) {
  <figure>
    <svg viewBox="-330 -170 660 340" aria-hidden="true">
      for index, side in [-1, 1] key index {
        <DancingRing
          index={index}
          ring={Ring { center: Point.nearest(side * (radius_for(5) + gap / 2), 0), dancers: 5 }}
          is_crowded={gap < 0}
        />
      }
    </svg>
    <figcaption>{caption}</figcaption>
  </figure>
}
