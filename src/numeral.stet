// Returns the shortest text that tells a number from every other, so it keeps the sign of a zero.
pub fn of(value: F64) -> Text {
  if value == F64.infinity() { return "inf" }
  if value == -F64.infinity() { return "-inf" }
  if value.bits() == (-0.0).bits() { "-0" } else { "{value}" }
}

test "a finite number reads back with the same bits" (bits: u64) {
  value = F64.from_bits(bits)
  if value.is_finite() { expect of(value).to_float()?.bits() == bits }
}
