// The medal as the page shows it, after the stars in the verdict and in My cakes.
import ./rating

pub view MedalBadge() {
  <span role="img" aria-label={rating.medal_label}>{rating.medal_emoji}</span>
}
