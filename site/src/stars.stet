// A puzzle's stars, out of three.
import icons { Icon }

pub view StarRow(count: Int) {
  <span class="stars" role="img" aria-label="{count} of 3 stars">
    for star in 1..=3 {
      <Icon name={icons.star} class={if star <= count { "earned" } else { "unearned" }}/>
    }
  </span>
}
