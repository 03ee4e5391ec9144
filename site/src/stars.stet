import icons { Icon }
import ./coaching { Stars, most_stars }

pub view StarRow(earned: Stars) {
  <span class="stars" role="img" aria-label="{earned} of {most_stars} stars">
    for i in 0..most_stars { <Icon name={icons.star} class.earned={i < earned}/> }
  </span>
}
