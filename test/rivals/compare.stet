// Checks that trying more futures builds faster ramps, by more than luck could explain.
import parallel
import /site/src/deal { GameNumber }
import /site/src/physics
import /site/src/ramp { Ramp }
import /site/src/rival { Rival }

// Newton gains about 27 ms a game on Bernoulli, give or take 170 ms. Over this many games that's
// about seven standard errors, while a rival that was no better would reach three once in 700
// tries.
const game_count = 2000
const standard_errors_needed = 3.0

fn main() -> u8 {
  times = Rival.all.map(player => parallel.filled_by(game_count, i => solo_time_ms(player, i + 1)))
  var is_clear = true
  for level in 1..times.size {
    gains = List.filled_by(game_count, i => F64(times[level - 1][i] - times[level][i]))
    (stronger, weaker) = (Rival.all[level].title, Rival.all[level - 1].title)
    (gain, error) = (mean(gains), standard_error(gains))
    Console.print("{stronger} gains {gain.to_fixed(1)} ± {error.to_fixed(1)} ms on {weaker}.")
    if gain <= standard_errors_needed * error { is_clear = false }
  }

  if is_clear { 0 } else { 1 }
}

fn solo_time_ms(player: Rival, number: GameNumber) -> Int {
  course = deal.course(number)
  var built = Ramp()
  for roll in deal.rolls(number) {
    built.play(roll, rival.choose(player.forecasts(course, built, roll)))
  }

  physics.run(course, built.finished() else panic("ten rolls fill a ramp")).total_ms()
}

fn mean(values: [F64]) -> F64 { values.sum() / F64(values.size) }

fn standard_error(values: [F64]) -> F64 {
  middle = mean(values)
  variance = values.sum(value => (value - middle) * (value - middle)) / F64(values.size - 1)
  (variance / F64(values.size)).sqrt()
}
