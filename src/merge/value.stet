// The single values that programs store, and the places where they store them.

pub type Value = int(Int) | text(Text) | bool(Bool)

pub table Scalar | noun: Str {
  int            | "an int"
  text           | "a text"
  bool           | "a bool"
}

// One step into the data: a field's position, a set's member or a map's key. Unlike a Value it has
// an order. The type of what it steps into says which of its two parts is in use.
pub data Key { number: Int = 0, text: Text = "" }

Key is Ordered

// The steps from the top of the data to one part of it.
pub type Place = List<Key>

pub fn Value.key(self) -> Key {
  match self {
    :int(number) => Key { number }
    :text(text) => Key { text }
    :bool(is_true) => Key { number: if is_true { 1 } else { 0 } }
  }
}

pub fn Value.scalar(self) -> Scalar {
  match self {
    :int(_) => :int
    :text(_) => :text
    :bool(_) => :bool
  }
}

pub fn Key.value(self, scalar: Scalar) -> Value {
  match scalar {
    :int => :int(@number)
    :text => :text(@text)
    :bool => :bool(@number == 1)
  }
}

// Two members of a set, or two keys of a map, never share a place.
pub proof fn keys_lose_nothing(value: Value) { claim value.key().value(value.scalar()) == value }

// A value is shown as a program would write it.
pub Value is Shown {
  fn text(self) -> Text {
    match self {
      :int(number) => "{number}"
      :text(text) => "\"{text.replace("\\", "\\\\").replace("\"", "\\\"")}\""
      :bool(is_true) => "{is_true}"
    }
  }
}

// Puts values in order, without repeats.
pub fn as_set(values: [Value]) -> List<Value> {
  var members = values.sorted_by(value => value.key())
  members.dedup()
  members
}

pub fn set_text(members: [Value]) -> Text { "\{{members.map(member => "{member}").join(", ")}}" }
