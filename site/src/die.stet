import ./ramp { Face }

// The pips sit in a grid of three by three, which is numbered row by row.
const pips: List<List<Int>> = [
  [4],
  [2, 6],
  [2, 4, 6],
  [0, 2, 6, 8],
  [0, 2, 4, 6, 8],
  [0, 2, 3, 5, 6, 8],
]

// A die takes the color of the player whose element it's in.
pub view Die(face: Face) {
  <svg class="die" viewBox="0 0 40 40" role="img" aria-label="{face}">
    <rect width="40" height="40" rx="8"/>
    for pip in pips[face - 1] {
      <circle cx={10 + pip % 3 * 10} cy={10 + pip / 3 * 10} r="3.7"/>
    }
  </svg>
}
