// The mergeable types that a program's data is composed of.
import ./merge/change { Bias, Site }
import ./merge/value { Key, Scalar }

// Which of a register's competing writes count. Writes compete if neither author saw the other's.
pub type Winner = keep_all | latest | highest | lowest | site(Site)

pub type Shape =
  | counter
  | register(Scalar, Winner)
  | set(Scalar, Bias)
  | map(Scalar, Frozen<Shape>, Bias)
  | record(Frozen<List<Field>>)

pub data Field { name: Text, shape: Shape }

pub fn Shape.noun(self) -> Str {
  match self {
    :counter => "a counter"
    :register(_, _) => "a register"
    :set(_, _) => "a set"
    :map(_, _, _) => "a map"
    :record(_) => "a record"
  }
}

// Returns the shape of the part at `place`, which can't be a member of a set.
pub fn Shape.at(self, place: [Key]) -> Shape {
  [key, ..] = place else return self
  match self {
    :record(fields) => fields[key.number].shape.at(place[1..])
    :map(_, entry, _) => entry.at(place[1..])
    :counter | :register(_, _) | :set(_, _) => panic("only records and maps have parts")
  }
}

// Names a place as a program would, as in `activities["Yoga"].guests`.
pub fn Shape.name_of(self, place: [Key]) -> Text {
  var name = ""
  for depth, key in place {
    match @at(place[..depth]) {
      :record(fields) => name.add("{if depth == 0 { "" } else { "." }}{fields[key.number].name}")
      :map(scalar, _, _) | :set(scalar, _) => name.add("[{key.value(scalar)}]")
      :counter | :register(_, _) => panic("counters and registers have no parts")
    }
  }

  name
}
