// The game that's being played, and all the ways to change it.
import widgets/toasts
import ./rules/comparison
import ./rules/game { Game }
import ./rules/island { Plot }
import ./words

pub var current = Game(1)
pub live outcome = comparison.compare(@current)

pub fn place(plot: Plot) {
  @current.play(plot) catch refusal { toasts.show(words.refusal(refusal)) }
}
