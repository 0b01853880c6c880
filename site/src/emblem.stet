// One tank and its six working neighbors.
pub view Emblem() {
  <svg class="emblem" viewBox="-75 -67 150 134" aria-hidden="true">
    <polygon points="60,0 30,-52 -30,-52 -60,0 -30,52 30,52"/>
    <path d="M-60 0H60M-30-52L30 52M30-52L-30 52"/>
    for i, (x, y) in [(60, 0), (30, -52), (-30, -52), (-60, 0), (-30, 52), (30, 52)] key i {
      <circle cx="{x}" cy="{y}" r="10"/>
    }
    <circle class="center" r="14"/>
  </svg>
}
