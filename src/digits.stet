// Writes numbers and text in place, since a table can have a hundred million cells.

// Each number's two digits, as they lie in memory.
pub const decimal_pairs: List<u16> = List.filled_by(100, n => n.zero_pad(2).load_le16(0))
pub const hex_pairs: List<u16> = List.filled_by(256, n => n.hex(2).load_le16(0))

const powers_of_ten: List<Int> = List.filled_by(17, n => 10.pow(n + 1))

// This and put_number write at `end`, and move it on.
pub inline fn put_text(edit row: [u8], edit end: Size, text: Str) {
  row[end..end + text.size].copy_from(text)
  end += text.size
}

pub inline fn put_number(edit row: [u8], edit end: Size, number: Size) {
  digits = powers_of_ten.find_where(power => number < power) else panic("a Size has 17 digits")
  put_decimal(edit row[end..end + digits + 1], number)
  end += digits + 1
}

// Fills the cell, with leading zeros.
pub inline fn put_hex(edit cell: [u8], value: u64) {
  var rest = value, at = cell.size
  while at >= 2 {
    at -= 2
    cell.store_le16(at, hex_pairs[Int(rest & 255)])
    rest >>= 8
  }

  if at == 1 { cell[0] = "0123456789abcdef"[Int(rest & 15)] }
}

// Writes at the right end of the cell, and leaves the rest as it is.
pub fn put_decimal(edit cell: [u8], number: Size) {
  var rest = number, at = cell.size
  while rest >= 100 {
    at -= 2
    cell.store_le16(at, decimal_pairs[rest % 100])
    rest /= 100
  }

  if rest >= 10 {
    cell.store_le16(at - 2, decimal_pairs[rest])
  } else {
    cell[at - 1] = '0' + u8(rest)
  }
}
