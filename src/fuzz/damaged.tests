// Damages programs that were sound.
import random
import ../play { play }
import ../syntax/parser { parse }
import ./fixed_program { short_program }

// Replaces one token of a program with another of its tokens, or drops it.
test "a damaged program is refused or played, and never panics" (seed: u64) {
  var rng = random.new(seed), spaced = short_program(edit rng)
  for symbol in `(){}[]<>,:`.chars { spaced = spaced.replace("{symbol}", " {symbol} ") }
  var words = spaced.replace("> =", ">=").replace("- >", "->").words().map(word => "{word}")
  _ = parse(words.join(" "))

  words[rng.below(words.size)] = if rng.chance(0.2) { "" } else { words[rng.below(words.size)] }
  program = parse(words.join(" ")) catch _ { return }
  for story in program.stories { _ = play(program, story) }
}
