// The kelp forest behind the page.

// Where each frond stands and how tall it is, in percent of the window.
const fronds: List<(Int, Int)> = [
  (-2, 92), (2, 64), (7, 44), (15, 28), (29, 20), (46, 26), (61, 19), (74, 34), (83, 52), (90, 72),
  (95, 96),
]

pub view Scenery() {
  <div class="scenery" aria-hidden="true">
    for i, (left, height) in fronds key i {
      <div class="frond" style.left="{left}%" style.height="{height}%" style.--turn={i}>
        <Frond/>
      </div>
    }
    for i in 0..9 {
      <div class="bubble" style.left="{(i * 37 + 6) % 100}%" style.--turn={i}></div>
    }
  </div>
}

view Frond() {
  <svg viewBox="0 0 100 500">
    <path class="stalk" d="M50 500C42 400 58 330 50 250S44 100 50 40"/>
    for leaf in 0..11 {
      side = if leaf % 2 == 0 { 1 } else { -1 }
      <path
        transform="translate(50 {62 + leaf * 41}) scale({side} 1)"
        d="M0 0C6-26 30-26 40-62C52-24 34-2 0 0Z"
      />
    }
  </svg>
}
