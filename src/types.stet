// The types that a column can be given, and which of them include which.

import ./layouts { Layouts }
import ./reading { Reading }

pub type Type = boolean | integer | decimal | float | date | datetime | timestamp | time | text

// Whether every value that fits `other` fits this type too.
pub fn Type.includes(self, other: Type) -> Bool {
  claim if other == self { result }  // The claim on `is_narrower_than` lists the other pairs.

  match self {
    :text => true
    :float => other is :integer | :decimal | :float
    :decimal => other is :integer | :decimal
    :datetime => other is :date | :datetime
    :boolean | :integer | :date | :timestamp | :time => other == self
  }
}

pub fn Type.is_narrower_than(self, other: Type) -> Bool {
  claim result
    == ((self != :text and other == :text)
      or (self, other) is (:integer, :decimal)
        | (:integer, :float)
        | (:decimal, :float)
        | (:date, :datetime))

  self != other and other.includes(self)
}

pub fn Type.is_number(self) -> Bool {
  claim result == (self is :integer | :decimal | :float)

  Type.float.includes(self)
}

// Whether a value could be imported as this type. Spaces around the value count as part of it.
pub fn Type.fits(self, value: Str, layouts: Layouts = Layouts {}) -> Bool {
  @includes(Reading.of(value).type_in(layouts))
}
