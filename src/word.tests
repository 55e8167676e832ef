test "an ordinary number is stored as its own bits" {
  value = each(0.0, -0.0, 1.5, 5e-324, F64.max_value(), -F64.max_value())
  expect Word.ordinary(value) == Word { bits: value.bits() }
}

test "a bad value carries its record in a NaN's spare bits" {
  expect Word.bad(F64.nan(), 5) == Word { bits: 0x7FF8_0000_0000_0005 }
  expect Word.bad(F64.infinity(), 0) == Word { bits: 0x7FFC_0000_0000_0000 }
  expect Word.bad(-F64.infinity(), (1 << 50) - 1) == Word { bits: 0xFFFF_FFFF_FFFF_FFFF }
}

test "a bad value reads back, and looks like a NaN to the host" (record: Record) {
  value = each(F64.nan(), F64.infinity(), -F64.infinity())
  word = Word.bad(value, record)
  expect Word.ordinary(value) is none
  expect word.value().bits() == value.bits() and word.record() == record
  expect word.value_or_nan().is_nan()
}

test "only a whole number in range is an index" {
  expect Word.ordinary(each(0.0, -0.0))?.whole_below(3) == 0
  expect Word.ordinary(2.0)?.whole_below(3) == 2
  expect Word.ordinary(each(-1.0, -0.5, 0.5, 3.0, 1e300))?.whole_below(3) is none
  expect Word.bad(each(F64.nan(), F64.infinity()), 1).whole_below(3) is none
}
