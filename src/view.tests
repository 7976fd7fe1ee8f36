import ./helpers { merged }
import ./shape { Field }

fn with_field(name: Str, take shape: Shape) -> Shape { :record(Frozen.of([Field { name, shape }])) }

const field = Key { number: 0 }

fn register_after(numbers: [Int], winner: Winner) -> List<Text> {
  kept = merged(numbers.map(number => ([field], :write(:int(number)))))
  outline(kept, with_field("deck", :register(:int, winner)))
}

test "a register shows the competing writes that its type says to" {
  expect register_after([5, 9, -2, 7], :keep_all) == ["deck: \{-2, 5, 7, 9} (competing)"]
  expect register_after([5, 9, -2, 7], :latest) == ["deck: 7"]
  expect register_after([5, 9, -2, 7], :highest) == ["deck: 9"]
  expect register_after([5, 9, -2, 7], :lowest) == ["deck: -2"]
  expect register_after([5, 9, -2, 7], :site(0)) == ["deck: 5"]
}

test "when the winning site didn't write, the others' values are all kept" {
  expect register_after([5, 9], :site(2)) == ["deck: \{5, 9} (competing)"]
}

test "a register may have no value, and equal values don't compete" {
  expect register_after([], each(:keep_all, :latest, :site(0))) == ["deck: no value"]
  expect register_after([4, 4], :keep_all) == ["deck: 4"]
}

test "a counter's total may pass 64 bits" {
  kept = merged([([field], :adjust(Int.max_value())), ([field], :adjust(Int.max_value()))])
  expect outline(kept, with_field("towels", :counter)) == ["towels: 18446744073709551614"]
}

test "an outline nests maps, and puts keys and members in order" {
  state = with_field("lists", :map(:int, Frozen.of(:set(:text, :add_wins)), :add_wins))
  kept = merged([
    ([field, Key { number: 10 }, Key { text: "b" }], :add),
    ([field, Key { number: 10 }, Key { text: "a\"" }], :add),
    ([field, Key { number: 10 }, Key { text: "b" }], :add),
    ([field, Key { number: 10 }], :add),
    ([field, Key { number: 9 }], :add),
  ])

  expect outline(kept, state) == ["lists:", "  9: \{}", `  10: {"a\"", "b"}`]
  expect state.name_of([field, Key { number: 10 }, Key { text: "b" }]) == `lists[10]["b"]`
}
