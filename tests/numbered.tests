// The model works with numbers. These types stand for them in the engine, as a user's own would.

pub trait Numbered {
  for_number(number: Int) -> Self
  number(self) -> Int
}

pub Int is Numbered {
  fn for_number(number: Int) -> Int { number }

  fn number(self) -> Int { self }
}

// A key that owns memory. Some differ only in their case.
pub type Name = name(Text) | file(Text) | path(List<Text>)

pub Name is Numbered {
  fn for_number(number: Int) -> Name {
    text = "a name that's too long to be stored inline {number / 3}"
    match number % 3 {
      0 => :name(text)
      1 => :file(text)
      else => :path(["src", text])
    }
  }

  fn number(self) -> Int {
    match self {
      :name(text) => 3 * last_number(text)
      :file(text) => 3 * last_number(text) + 1
      :path(parts) => 3 * last_number(parts[1]) + 2
    }
  }
}

fn last_number(text: Str) -> Int {
  (text.cut_last(' ').1 else "").to_int() else panic("a name ends with its number")
}

pub type Value = nothing | text(Text) | members(Set<Int>)

pub Value is Numbered {
  fn for_number(number: Int) -> Value {
    match number {
      0 => :nothing
      1 => :text("x")
      else => :members(Set.of(List.filled_by(number, member => member)))
    }
  }

  fn number(self) -> Int {
    match self {
      :nothing => 0
      :text(text) => text.size
      :members(members) => members.size
    }
  }
}
