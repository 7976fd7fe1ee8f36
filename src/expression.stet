// Expressions, whose types the parser has already checked.
import ./merge/value { Value }

pub type Expression =
  | literal(Value)
  | local(Size)  // a parameter or a variable, by its position among those in scope
  | here
  | stored(Address)  // a counter's total, or a register's one value
  | inverse(Expression)
  | chain(Expression, List<(Operator, Expression)>)  // worked out from left to right
  | has(Collection, Expression)
  | size(Collection)
  | same(Collection, Collection)
  | quantified(Quantifier, variable: Text, Collection, Expression)

// The keys of a place. A field's key is its position, as a literal.
pub type Address = List<Expression>

pub type Collection = stored(Address) | listed(List<Expression>)

pub type Quantifier = all | any | count | sum

pub type Level = disjunction | conjunction | comparison | addition | multiplication

pub table Operator | symbol: Str | level: Level {
  either           | "or"        | :disjunction
  both             | "and"       | :conjunction
  equal            | "=="        | :comparison
  unequal          | "!="        | :comparison
  less             | "<"         | :comparison
  at_most          | "<="        | :comparison
  greater          | ">"         | :comparison
  at_least         | ">="        | :comparison
  plus             | "+"         | :addition
  minus            | "-"         | :addition
  times            | "*"         | :multiplication
  divided          | "/"         | :multiplication
}
