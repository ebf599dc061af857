// JPEG's Huffman codes. A table is stored as 16 counts, of the codes of each length, and then the
// symbols in the order of their codes.
import cursor
import cursor/bits
import ./jpeg

pub data Code { symbol: u8 = 0, length: u8 = 0, value: u16 = 0 }

pub fn read_table(edit input: cursor.Cursor) -> List<Code> {
  var codes = List<Code>(), value = 0
  for index, count in input.bytes(16) {
    length = index + 1
    for symbol in input.bytes(count) {
      if value >= 1 << length { fail jpeg.Flaw.damaged }
      codes.push(Code { symbol, length: u8(length), value: u16(value) })
      value += 1
    }

    value *= 2
  }

  codes
}

// For every 16 bits, the code that they start with. Its length is 0 if there's none.
pub type Decoder { by_prefix: List<Code> }

pub fn Decoder.new(codes: [Code]) -> Decoder {
  var by_prefix = List.filled(1 << 16, Code {})
  for code in codes {
    span = 1 << (16 - Int(code.length))
    first = Int(code.value) * span
    for prefix in first..first + span { by_prefix[prefix] = code }
  }

  Decoder { by_prefix }
}

pub fn Decoder.read_symbol(self, edit input: bits.Reader) -> u8 {
  code = @by_prefix[Int(input.peek() >> 48)]
  if code.length == 0 { fail jpeg.Flaw.damaged }
  input.skip(code.length)
  code.symbol
}

// Reads the number that follows a symbol, which said how many bits it has.
pub fn read_number(edit input: bits.Reader, size: Int) -> Int {
  if size == 0 { return 0 }
  if size > 15 { fail jpeg.Flaw.damaged }
  value = input.unsigned(size)
  if value >= 1 << (size - 1) { value } else { value - (1 << size) + 1 }
}

pub type Encoder { by_symbol: List<Code> }

pub fn Encoder.new(stored_table: [u8]) -> Encoder {
  var input = cursor.new(stored_table), by_symbol = List.filled(256, Code {})
  codes = read_table(edit input) catch _ { panic("our own tables are valid") }
  for code in codes { by_symbol[code.symbol] = code }
  Encoder { by_symbol }
}

pub fn Encoder.put_symbol(self, edit output: bits.Writer, symbol: u8) {
  require @by_symbol[symbol].length > 0

  code = @by_symbol[symbol]
  output.put(code.value, code.length)
}

// Writes a symbol for the zeros before a number and the number's size, and then its bits.
pub fn Encoder.put_number(self, edit output: bits.Writer, zeros: Int, number: Int) {
  var size = 0
  while number.abs() >> size != 0 { size += 1 }
  @put_symbol(edit output, u8(zeros * 16 + size))
  output.put(if number < 0 { number - 1 } else { number }, size)
}
