// The machine's 64-bit word. An ordinary (finite) number is stored as its IEEE 754 bits. A bad
// value, which is a NaN or an infinity, is stored as a quiet NaN whose spare bits name its birth
// record:
//
//   bit 63       the sign of an infinity
//   bits 62..51  all ones, as in any quiet NaN
//   bit 50       1 for an infinity, and 0 for a NaN
//   bits 49..0   the number of the birth record
//
// An IEEE infinity has no spare bits, which is why it's dressed as a NaN too. The host's own test
// for a NaN then finds both kinds.
import ./plain

const sign_bit: u64 = 0x8000_0000_0000_0000
const exponent_bits: u64 = 0x7FF0_0000_0000_0000
const quiet_nan: u64 = 0x7FF8_0000_0000_0000
const infinity_flag: u64 = 0x0004_0000_0000_0000
const record_bits: u64 = 0x0003_FFFF_FFFF_FFFF

pub type Record = Int where 0 <= it < 1 << 50

// The bits stay in an integer, because an F64 forgets a NaN's spare bits.
pub type Word { bits: u64 }
  // No word is a bare infinity, which would have nowhere to keep its record.
  claim is_finite(@bits) or (@bits & quiet_nan) == quiet_nan

pub const zero = Word { bits: 0 }

// Returns none if the value is bad, since it then needs a record.
pub inline fn Word.ordinary(value: F64) -> Word? {
  claim (result is not none) == value.is_finite()
  claim if result is some(word) { word.is_ordinary() and identical(word.value(), value) }

  bits = value.bits()
  if is_finite(bits) { Word { bits } } else { none }
}

pub fn Word.bad(value: F64, record: Record) -> Word {
  require not value.is_finite()
  claim result.record() == record
  claim identical(result.value(), value)

  kind = if value.is_nan() {
    u64(0)
  } else if value > 0.0 {
    infinity_flag
  } else {
    sign_bit | infinity_flag
  }

  Word { bits: quiet_nan | kind | u64(record) }
}

pub inline fn Word.is_ordinary(self) -> Bool { is_finite(@bits) }

inline fn is_finite(bits: u64) -> Bool { (bits & exponent_bits) != exponent_bits }

pub fn Word.is_nan(self) -> Bool {
  claim result == @value().is_nan()

  not @is_ordinary() and (@bits & infinity_flag) == 0
}

pub fn Word.record(self) -> Record? {
  claim (result is none) == @value().is_finite()

  if @is_ordinary() { none } else { Int(@bits & record_bits) }
}

pub fn Word.nan_record(self) -> Record? {
  if @is_nan() { @record() } else { none }
}

pub fn Word.infinity_record(self) -> Record? {
  if @is_nan() { none } else { @record() }
}

pub spec fn Word.is_renumbered(self, before: Word, numbers: [Record]) -> Bool {
  identical(@value(), before.value())
    and if before.record() is some(record) {
      record < numbers.size and @record() == numbers[record]
    } else {
      self == before
    }
}

// Returns the same value, with the new number of its record if it has one.
pub fn Word.renumbered(self, numbers: [Record]) -> Word {
  claim result.is_renumbered(self, numbers)

  record = @record() else return self
  Word.bad(@value(), numbers[record])
}

// Returns the number that a machine without tracking would hold.
pub fn Word.value(self) -> F64 {
  if @is_ordinary() { return F64.from_bits(@bits) }
  if (@bits & infinity_flag) == 0 { return F64.nan() }
  if (@bits & sign_bit) == 0 { F64.infinity() } else { -F64.infinity() }
}

// Returns an ordinary word's value, and NaN for an infinity as well as a NaN. It costs nothing.
pub inline fn Word.value_or_nan(self) -> F64 { F64.from_bits(@bits) }

// Returns the value as an index or a size, if it's one of 0, 1, 2… and less than the limit.
pub inline fn Word.whole_below(self, limit: Size) -> Size? {
  claim result == plain.whole_below(@value(), limit)

  value = @value_or_nan()
  whole = try value.to_int()
  if 0 <= whole < limit and F64(whole) == value { whole } else { none }
}
