// Weight classes. Class 0 holds the weight 0, class 1 the weight 1, class 2 the weights 2 and 3,
// class 3 those from 4 to 7, and so on.

pub const class_count = 64

pub type Whole = Int where it >= 0
pub type Class = Int where 0 <= it < class_count

pub fn lightest(class: Class) -> Whole {
  if class == 0 { 0 } else { 1 << (class - 1) }
}

pub fn heaviest(class: Class) -> Whole {
  claim result == (1 << class) - 1

  Int.max_value() >> (63 - class)
}

pub fn class_of(weight: Whole) -> Class {
  // Exactly one class has the weight in its range, and it's this one.
  claim every class in 0..class_count {
    (class == result) == (lightest(class) <= weight <= heaviest(class))
  }

  // So a draw accepts a member more than half of the time.
  claim weight == 0 or heaviest(result) < 2 * weight

  u64(weight).bit_width()
}

test class_of {
  0               => 0
  1               => 1
  2               => 2
  3               => 2
  4               => 3
  1023            => 10
  1024            => 11
  Int.max_value() => 63
}
