// examples/supplies.meet says that its conditions hold however the copies meet.
import random
import ./helpers { report_of, with_story }

const example: [u8] = embed "../examples/supplies.meet"

// Plays the example's setup and these steps, and returns the breaches that are reported.
fn breaches(steps: Str) -> List<Text> {
  report = report_of(with_story(example.utf8_lossy(), steps))
  report.text.lines().filter(line => line.contains("BROKEN")).map(line => "{line}")
}

test "two ships may choose the same id" {
  steps = `aurora: request("R7", "limes", 1)  borealis: request("R7", "soap", 1)  connect all`
  expect breaches(steps) == []
}

test "a grant can't take an allowance past 64 bits" {
  expect breaches(`shore: grant("aurora", 9223372036854775807)  connect all`) == []
}

fn one_of(edit rng: random.Rng, choices: Str) -> Text {
  words = choices.words().list()
  words[rng.below(words.size)]
}

fn random_step(edit rng: random.Rng) -> Text {
  site = one_of(edit rng, "shore aurora borealis")
  other = one_of(edit rng, "shore aurora borealis".replace(site, ""))
  ship = one_of(edit rng, `"aurora" "borealis"`)
  id = one_of(edit rng, `"A1" "R7"`)
  word = one_of(edit rng, `"limes" "soap"`)
  crates = rng.below(6) - 1
  match rng.below(14) {
    0 => "{site}: grant({ship}, {crates})"
    1..=4 => "{site}: request({id}, {word}, {crates})"
    5 | 6 => "{site}: mark({ship}, {id}, {word})"
    7 | 8 => "{site}: withdraw({ship}, {id})"
    9 => "disconnect {site}"
    10 => "{one_of(edit rng, "connect exchange")} {site}, {other}"
    11 => "{site} -> {other}"
    else => "deliver {site}#{1 + rng.below(5)} to {other}"
  }
}

test "no random story breaks the example's conditions" (seed: u64) {
  var rng = random.new(seed)
  steps = List.filled_by(60, _ => random_step(edit rng))
  expect breaches("{steps.join("\n")}\nconnect all") == []
}
