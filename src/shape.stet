// The mergeable types that a program's data is composed of.
import ./merge/change { Bias, Change, Site }
import ./merge/value { Key, Scalar }

// Which of a register's competing writes count. Writes compete if neither author saw the other's.
pub type Winner = keep_all | latest | highest | lowest | site(Site)

pub type Shape =
  | counter
  | register(Scalar, Winner)
  | set(Scalar, Bias)
  | map(Scalar, Frozen<Shape>, Bias)
  | record(Frozen<List<Field>>)

pub data Field { name: Text, shape: Shape }

pub fn Shape.noun(self) -> Str {
  match self {
    :counter => "a counter"
    :register(_, _) => "a register"
    :set(_, _) => "a set"
    :map(_, _, _) => "a map"
    :record(_) => "a record"
  }
}

// Returns the shape of the part at `place`, which can't be a member of a set.
pub fn Shape.at(self, place: [Key]) -> Shape {
  [key, ..] = place else return self
  match self {
    :record(fields) => fields[key.number].shape.at(place[1..])
    :map(_, entry, _) => entry.at(place[1..])
    :counter | :register(_, _) | :set(_, _) => panic("only records and maps have parts")
  }
}

// `place` is a member of a set, or a key of a map, that's declared with this bias.
pub spec fn Shape.declares(self, place: [Key], bias: Bias) -> Bool {
  decreases place.size

  key = place.first() else return false
  match self {
    :set(_, declared) => place.size == 1 and declared == bias
    :map(_, entry, declared) => if place.size == 1 {
      declared == bias
    } else {
      entry.declares(place[1..], bias)
    }
    :record(fields) =>
      fields.get(key.number) is some(field) and field.shape.declares(place[1..], bias)
    :counter | :register(_, _) => false
  }
}

pub proof fn one_bias_each(state: Shape, place: [Key]) {
  claim not (state.declares(place, :add_wins) and state.declares(place, :remove_wins))
}

// Each removal among these changes has the bias of the set or the map that it removes from.
pub spec fn Shape.governs(self, changes: [Frozen<Change>]) -> Bool {
  every change in changes {
    if change.action is :remove(bias) { @declares(change.place, bias) }
  }
}

// Returns the bias of the set or the map that `place` is a member or a key of.
pub fn Shape.bias_for(self, place: [Key]) -> Bias {
  claim @declares(place, result)

  match self {
    :set(_, bias) | :map(_, _, bias) if place.size == 1 => bias
    :record(fields) => fields[place[0].number].shape.bias_for(place[1..])
    :map(_, entry, _) => entry.bias_for(place[1..])
    :counter | :register(_, _) | :set(_, _) =>
      panic("the parser checked that this is a member or a key")
  }
}

// Names a place as a program would, as in `activities["Yoga"].guests`.
pub fn Shape.name_of(self, place: [Key]) -> Text {
  var name = ""
  for depth, key in place {
    match @at(place[..depth]) {
      :record(fields) => name.add("{if depth == 0 { "" } else { "." }}{fields[key.number].name}")
      :map(scalar, _, _) | :set(scalar, _) => name.add("[{key.value(scalar)}]")
      :counter | :register(_, _) => panic("counters and registers have no parts")
    }
  }

  name
}
