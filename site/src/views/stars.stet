// Three stars, of which those that were earned are filled.
pub view StarRow(stars: Int) {
  <span class="star-row" role="img" aria-label={stars.with_noun("star", "stars")}>
    {"★".repeat(stars)} <span class="unearned">{"☆".repeat(3 - stars)}</span>
  </span>
}
