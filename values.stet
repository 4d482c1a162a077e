// The types that a game's state is made of.

part of waituntil

// A thing in the game, such as a door or a guard. It stays safe to use after it's deleted.
pub type Object = objects.Object

// An object that never exists, for a variable or a field that doesn't refer to anything yet.
pub fn nobody() -> Object { objects.nobody() }

// A global that holds an Int, a Bool or an Object. Use it only with the runtime that made it.
pub type Variable<T> { index: u32 }

// An Int, a Bool or an Object that each object has. Use it only with the runtime that made it.
pub type Field<T> { index: u32 }

// The engine keeps every value as one word. This is private so that nobody can forge an Object.
trait Value: Plain {
  to_word(self) -> Int
  from_word(word: Int) -> Self
}

Int is Value {
  fn to_word(self) -> Int { self }
  fn from_word(word: Int) -> Int { word }
}

Bool is Value {
  fn to_word(self) -> Int { Int(self) }
  fn from_word(word: Int) -> Bool { word != 0 }
}

objects.Object is Value {
  fn to_word(self) -> Int { objects.pack(self) }
  fn from_word(word: Int) -> Object { objects.unpack(word) }
}
