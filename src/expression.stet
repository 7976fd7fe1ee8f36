// Expressions, whose types the parser has already checked.
import ./merge/value { Value }

pub type Expression =
  | literal(Value)
  | local(Size)  // a parameter or a variable, by its position among those in scope
  | here
  | stored(Address)  // a counter's total, or a register's one value
  | inverse(Expression)
  | chain(Expression, List<(Operator, Expression)>)  // worked out from left to right
  | has(Collection, Expression)
  | size(Collection)
  | same(Collection, Collection)
  | quantified(Quantifier, Binding, Collection, Expression)

// A quantifier's variable. `id` tells the quantifier from all others in the program, and `uses` has
// the positions of the variables around it that its body names.
pub data Binding { variable: Text, id: Size, uses: List<Size> }

// An expression has no answer in this data, as when it reads a register that has competing values.
pub data NoAnswer { reason: Text }

// The keys of a place. A field's key is its position, as a literal.
pub type Address = List<Expression>

pub type Collection = stored(Address) | listed(List<Expression>, Repeats)

// Whether a written list has its equal items more than once. That depends on what it's written in:
// `all`, `any`, `==` and `!=` go by its values, and all else takes every item.
pub type Repeats = kept | dropped

pub fn Collection.without_repeats(take self) -> Collection {
  match take self {
    :stored(address) => :stored(address)
    :listed(items, _) => :listed(items, :dropped)
  }
}

pub type Quantifier = all | any | count | sum

pub type Level = disjunction | conjunction | comparison | addition | multiplication

pub table Operator | symbol: Str | level: Level {
  either           | "or"        | :disjunction
  both             | "and"       | :conjunction
  equal            | "=="        | :comparison
  unequal          | "!="        | :comparison
  less             | "<"         | :comparison
  at_most          | "<="        | :comparison
  greater          | ">"         | :comparison
  at_least         | ">="        | :comparison
  plus             | "+"         | :addition
  minus            | "-"         | :addition
  times            | "*"         | :multiplication
  divided          | "/"         | :multiplication
}

// Returns whether stored data is named anywhere in this, even in a part that's never worked out.
pub fn Expression.reads_data(self) -> Bool {
  match self {
    :literal(_) | :local(_) | :here => false
    :stored(_) => true
    :inverse(test) => test.reads_data()
    :chain(first, rest) => first.reads_data() or rest.any(((_, operand)) => operand.reads_data())
    :has(collection, member) => collection.reads_data() or member.reads_data()
    :size(collection) => collection.reads_data()
    :same(left, right) => left.reads_data() or right.reads_data()
    :quantified(_, _, collection, body) => collection.reads_data() or body.reads_data()
  }
}

pub fn Collection.reads_data(self) -> Bool {
  match self {
    :stored(_) => true
    :listed(members, _) => members.any(member => member.reads_data())
  }
}

// The position of each variable from around this that's named in it, perhaps more than once.
pub fn Expression.variables(self) -> List<Size> {
  match self {
    :literal(_) | :here => []
    :local(index) => [index]
    :stored(address) => address.flat_map(key => key.variables())
    :inverse(test) => test.variables()
    :chain(first, rest) => first.variables() + rest.flat_map(((_, operand)) => operand.variables())
    :has(collection, member) => collection.variables() + member.variables()
    :size(collection) => collection.variables()
    :same(left, right) => left.variables() + right.variables()
    :quantified(_, binding, collection, _) => collection.variables() + binding.uses
  }
}

fn Collection.variables(self) -> List<Size> {
  match self {
    :stored(parts) | :listed(parts, _) => parts.flat_map(part => part.variables())
  }
}
