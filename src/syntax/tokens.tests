import ../helpers { played }

fn sources(source: Str) -> List<Text> { Tokens(source).all.map(token => "{token.source}") }

fn mistake(source: Str) -> Text {
  _ = Tokens(source) catch e { return "{e.line}:{e.column}: {e.message}" }
  "none"
}

expect sources("a_1->b // no\n+=-2") == ["a_1", "->", "b", "+=", "-", "2", ""]
expect sources(`{}, `) == [`{`, `}`, ",", ""]
expect mistake("a\n  \"open\nb\"") == "2:3: this text has no closing quote"
expect mistake(`"a\n"`) == `1:3: the only escapes are \" and \\`
expect mistake("\"a\tb\"") == "1:3: a text can't hold a control character or a direction mark"
expect mistake("a ; b") == "1:3: this character can't be used outside quotes"
expect mistake("2nd") == "1:1: a name can't start with a digit"

test "a text holds any letters, escapes, and what looks like a comment" {
  var tokens = Tokens(`"Zoë \"//\" \\"`)
  expect tokens.text("") == `Zoë "//" \`
}

test "numbers reach both ends of 64 bits, and no further" {
  var tokens = Tokens("-9223372036854775808 9223372036854775807 9223372036854775808")
  expect tokens.number() == Int.min_value() and tokens.number() == Int.max_value()
  expect tokens.number() fails ParseError { column: 42, .. }
}

test "source is quoted back on one line" {
  var tokens = Tokens("size(a) // why\n   <= 2")
  while tokens.peek().kind is not :end { tokens.skip() }
  expect tokens.source_since(0) == "size(a) <= 2"
}

table Ending      | source: Str {
  line_feed       | "\n"
  carriage_return | "\r"
  both            | "\r\n"
}

// A line has a word or nothing, and may have a comment.
data Line { has_word: Bool, comment: Text?, ending: Ending }

test "a comment hides the rest of its line and no more, however lines end" (lines: List<Line>) {
  var source = "", words = List<Text>()
  for at, line in lines {
    if line.has_word {
      words.push("w{at}")
      source.add("w{at}")
    }

    if line.comment is some(comment) {
      source.add("//{comment.replace("\n", " ").replace("\r", " ")}")
    }

    source.add(line.ending.source)
  }

  expect sources("{source}{each("", "//", "// the last line has no ending")}") == words + [""]
}

test "a condition is checked after a comment that ends in a carriage return" {
  source = `
    sites shore
    state { n: counter }
    operation take() { n -= 1 }
    // stock<CR>condition "stock" { n >= 0 }
    story "s" {
      shore: take()
    }
    `.replace("<CR>", "\r")
  expected = `
    story "s"
      shore: take()
        makes shore#1, which stays at shore
        BROKEN BY THIS OPERATION: "stock"
          now it's false
          n: -1
      in the end
        at shore (up to date)
          n: -1
          ! breaks "stock"
      result: "stock" broke without any merge
    `
  expect played(source) == (expected, :went_wrong)
}
