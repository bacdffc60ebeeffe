// The ranges that generated tests draw from.

// A number's digits, read as a whole number.
pub type FourDigits = Int where 1 <= it <= 9999
pub type FiveDigits = Int where 1 <= it <= 99_999
pub type SixDigits = Int where 1 <= it <= 999_999
pub type AnyDigits = Int where it >= 1

// A decimal place, or a power of ten. The furthest leaves room for any digits before it.
pub type NearPlace = Int where -12 <= it <= 12
pub type FarPlace = Int where -30 <= it <= 30
pub type AnyPlace = Int where -10_000 <= it <= 9980

pub type SmallDegree = Int where 2 <= it <= 7
