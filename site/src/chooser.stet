// The dialog in which to choose a dance.
import icons { Icon }
import storage
import widgets/dialog { Dialog }
import ./coaching { Stars }
import ./commands
import ./dance { Dance }
import ./geometry { Circle, half_side }
import ./homemade { Homemade }
import ./program { DanceNumber, last_number, named_dances }
import ./saving
import ./screen
import ./shelf
import ./stars { StarRow }
import ./troupe

pub var is_open = false

pub fn open() { @is_open = true }
fn close() { @is_open = false }

fn open_dance(dance: Dance) {
  commands.open(dance)
  close()
}

pub view Chooser() {
  var encores: List<DanceNumber> = []
  var homemade = homemade_entries()

  live other_tabs = storage.watch(shelf.prefix, on.outside_change: read_shelf())

  fn read_shelf() { @homemade = homemade_entries() }

  // On a slow device, the dialog opens with the encores found so far, and the rest follow.
  task find_encores {
    restart on saving.all_numbered

    @encores = []
    var draw_at = Clock.monotonic() + 450ms
    for number in named_dances + 1..=last_number {
      kept = saving.all_numbered.keepsake(number)
      if kept.has_played(() => program.puzzle(number)) { @encores.push(number) }
      if Clock.monotonic() > draw_at {
        _ = await Window.next_frame()
        draw_at = Clock.monotonic() + 50ms
      }
    }
  }

  <Dialog class="chooser" aria-label="The program" on.close={close()}>
    <header>
      <h2>"The program"</h2>
      <button
        class="primary"
        on.click={
          commands.open_workshop()
          close()
        }
      >
        <Icon name={icons.pencil}/>"Make a dance"
      </button>
      <button class="ghost icon" aria-label="Close" autofocus on.click={close()}>
        <Icon name={icons.x}/>
      </button>
    </header>
    <div class="dances">
      <ol>
        for number in 1..=named_dances {
          (title, stars) = (program.title(number), saving.all_numbered.stars(number))
          <Tile dance={:numbered(number)} name={title} caption="{number}. {title}" stars={stars}>
            <Picture number={number} is_won={stars > 0}/>
          </Tile>
        }
      </ol>
      if not @homemade.is_empty() {
        <h3>"Homemade"</h3>
        <ol class="homemade">
          for entry in @homemade {
            title = entry.dance.title
            <Tile dance={:homemade(entry.dance)} name={title} caption={title} stars={entry.best}/>
          }
        </ol>
      }
      if not @encores.is_empty() {
        <h3>"Your encores"</h3>
        <ol class="encores">
          // There may be hundreds of these, so they do without pictures.
          for number in @encores {
            stars = saving.all_numbered.stars(number)
            <Tile
              dance={:numbered(number)}
              name="Encore {number}"
              caption="{number}"
              stars={stars}
            />
          }
        </ol>
      }
    </div>
    <footer>
      <p>"Send an encore's address to a friend, and they'll get the same square."</p>
      <button on.click={open_dance(:numbered(random_encore()))}>
        <Icon name={icons.dices}/>"Random encore"
      </button>
    </footer>
  </Dialog>
}

data Entry { key id: Text, dance: Homemade, arrival: Size, best: Stars }

// Newest first.
fn homemade_entries() -> List<Entry> {
  var entries = List<Entry>()
  for key, kept in saving.all_homemade() {
    dance = shelf.dance_at(key) else continue
    entries.push(Entry { id: key, dance, arrival: kept.arrival, best: kept.best })
  }

  entries.sort_by(entry => -entry.arrival)
  entries
}

fn random_encore() -> DanceNumber {
  claim 13 <= result <= 9999

  named_dances + 1 + Random.below(last_number - named_dances)
}

// `name` is what's read out, and `caption` what's shown. Any children go above that.
view Tile(dance: Dance, name: Str, caption: Str, stars: Stars, children: view()) {
  <li>
    <button
      class="plain tile"
      aria-label="{name}, {stars} of 3 stars"
      aria-current={screen.is_playing(dance)}
      on.click={open_dance(dance)}
    >
      children()
      <span class="title">{caption}</span>
      <StarRow earned={stars}/>
    </button>
  </li>
}

// The picture gives the solution away only to someone who has found one.
view Picture(number: DanceNumber, is_won: Bool) {
  live puzzle = program.puzzle(number)

  <svg viewBox="{-half_side} {-half_side} {2 * half_side} {2 * half_side}" class.danced={is_won}>
    for i, landmark in @puzzle.plan.landmarks key i {
      <Disc shape={landmark.circle} class="landmark"/>
    }
    for i, ring in if is_won { @puzzle.solution } else { @puzzle.start } key i {
      <Disc shape={ring.circle()} class="outline troupe-{troupe.of(i).name}"/>
    }
  </svg>
}

view Disc(shape: Circle, ...circle) {
  <circle cx={shape.center.x} cy={shape.center.y} r={shape.radius} .../>
}
