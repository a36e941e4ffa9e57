// A valley's stars, out of three.

pub view Stars(count: Int) {
  <span class="stars" role="img" aria-label="{count} of 3 stars">
    {"★".repeat(count)}<span>{"☆".repeat(3 - count)}</span>
  </span>
}
