import ../rules/game { PearlCount }

// Three places for pearls, of which `count` are filled.
pub view Pearls(count: PearlCount) {
  <span class="pearls" role="img" aria-label="{count} of 3 pearls">
    for at in 0..3 {
      <span class="pearl" class.earned={at < count}></span>
    }
  </span>
}
