import icons { Icon }
import ./rules/score { Stars, most_stars }

pub view StarRow(stars: Stars) {
  <span class="stars" role="img" aria-label="{stars} of {most_stars} stars">
    for number in 1..=most_stars {
      <span class.earned={number <= stars}><Icon name={icons.star}/></span>
    }
  </span>
}
