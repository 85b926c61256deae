// Writes a block's closing statements as the CSV rows that audit.write_row would.
//
// Vectors make the digits. The text is then put together from its last byte to its first, so that
// each piece is stored whole, and its padding is covered by the piece before it.
import masks { Lane16 }
import ./lanes { Block, Script }
import ./routes { has_lane, width }

// The floats from here to twice this are just the whole numbers, and their bits count up by one.
const whole_numbers = 4_503_599_627_370_496.0
const whole_numbers_bits: u64 = 0x4330_0000_0000_0000

// This is for numbers from 0 to 2^52, and needs no instruction that AVX2 lacks.
inline fn to_int(number: F64) -> Int {
  Int.wrap((number + whole_numbers).bits() ^ whole_numbers_bits)
}

// A cell for each lane of a row: the last `size` of 16 bytes, which end with a comma.
type Cells { head: [u64; width], tail: [u64; width], size: [u32; width] }

const no_cells = Cells { head: [0; width], tail: [0; width], size: [0; width] }

// Up to four bytes, as the last ones of a little-endian word.
fn word_of(text: Str) -> u32 { text.pad_start(4).bytes.le32(0) else panic("it's padded") }

const zeros = word_of("0000")
const zero_cents = word_of(".00,")
const zero_months = word_of("0.0,")
const zero_number = word_of("000,")

// The digits of a number below 10,000, one in each byte, with the first in the lowest. Each step
// divides by multiplying, and the last two work on both pairs of digits at once.
inline fn four_digits(number: u32) -> u32 {
  hundreds = (number *% 5243) >> 19
  pairs = (number <<% 16) -% hundreds *% (100 * 65_536 - 1)
  tens = ((pairs *% 103) >> 10) & 0x000f_000f
  (pairs <<% 8) -% tens *% (10 * 256 - 1)
}

inline fn digit_count(number: u32) -> u32 {
  if number >= 100 {
    if number >= 1000 { 4 } else { 3 }
  } else if number >= 10 {
    2
  } else {
    1
  }
}

// Writes the digits of upper * 10,000 + lower, and then the four bytes of `ending`.
inline fn Cells.write(edit self, upper: [u32; width], lower: [u32; width], ending: [u32; width]) {
  var first = [zeros; width], middle = upper, leading = lower, following = [u32(4); width]
  for k in 0..width {
    leading[k] = if upper[k] > 0 { upper[k] } else { leading[k] }
    following[k] = if upper[k] > 0 { 8 } else { following[k] }
  }

  // This is only for $100 million and up.
  if masks.bitmask_x16(k => upper[k] >= 10_000) != 0 {
    for k in 0..width {
      top = upper[k] / 10_000
      first[k] = four_digits(top) | zeros
      middle[k] = upper[k] -% top *% 10_000
      leading[k] = if top > 0 { top } else { leading[k] }
      following[k] = if top > 0 { 12 } else { following[k] }
    }
  }

  var second = [u32(0); width], third = [u32(0); width]
  for k in 0..width {
    (second[k], third[k]) = (four_digits(middle[k]) | zeros, four_digits(lower[k]) | zeros)
    @size[k] = following[k] +% digit_count(leading[k])
  }

  for k in 0..width {
    @head[k] = u64(first[k]) | (u64(second[k]) << 32)
    @tail[k] = u64(third[k]) | (u64(ending[k]) << 32)
  }
}

// As in "1234.50,", with no sign.
inline fn Cells.write_cents(edit self, cents: [F64; width]) {
  var upper = [u32(0); width], rest = [u32(0); width]
  for k in 0..width {
    amount = cents[k].abs()
    millions = (amount - 499_999.5).mul_add(1e-6, 1.5 * whole_numbers) - 1.5 * whole_numbers
    upper[k] = u32.wrap(to_int(millions))
    rest[k] = u32.wrap(to_int(millions.mul_add(-1e6, amount)))
  }

  var lower = [u32(0); width], ending = [u32(0); width]
  for k in 0..width {
    lower[k] = rest[k] / 100
    pennies = rest[k] -% lower[k] *% 100
    dimes = (pennies *% 103) >> 10
    ending[k] = (pennies <<% 16) -% dimes *% (10 * 65_536 - 256) +% zero_cents
  }

  @write(upper, lower, ending)
}

// As in "23.5,".
inline fn Cells.write_months(edit self, tenths: [i32; width]) {
  var tens = [u32(0); width], ending = [u32(0); width]
  for k in 0..width {
    tens[k] = u32.wrap(tenths[k]) / 100
    digits = four_digits(u32.wrap(tenths[k]) -% tens[k] *% 100)
    ending[k] = ((digits >> 16) & 0xff) | ((digits >> 24) << 16) | zero_months
  }

  @write([0; width], tens, ending)
  for k in 0..width {
    @size[k] = if tens[k] == 0 { 4 } else { @size[k] }
  }
}

// As in "17,", counting up from `first`.
inline fn Cells.write_numbers(edit self, first: u32) {
  var upper = [u32(0); width], lower = [u32(0); width], ending = [u32(0); width]
  for k in 0..width {
    number = first +% u32(k)
    thousands = number / 1000
    upper[k] = thousands / 10_000
    lower[k] = thousands -% upper[k] *% 10_000
    ending[k] = (four_digits(number -% thousands *% 1000) >> 8) | zero_number
  }

  @write(upper, lower, ending)
  for k in 0..width {
    number = first +% u32(k)
    @size[k] = if number < 1000 { digit_count(number) + 1 } else { @size[k] }
  }
}

// Stores a cell so that it ends at `end`, and returns where it starts.
inline fn Cells.put(self, lane: Lane16, edit line: [u8], end: Int) -> Int {
  line.store_le64(end - 16, @head[lane])
  line.store_le64(end - 8, @tail[lane])
  end - Int(@size[lane] & 31)
}

// Does what `put` does, with a joint in place of the comma.
inline fn Cells.put_joined(self, lane: Lane16, after: Joint, edit line: [u8], end: Int) -> Int {
  cell_end = end - after.size + 1
  line.store_le32(end - 4, after.text)
  line.store_le64(cell_end - 16, @head[lane])
  line.store_le64(cell_end - 8, @tail[lane] ^ after.comma_change)
  cell_end - Int(@size[lane] & 31)
}

// The amounts of a line, in order.
const amount_count = 10
const client_share = 6
const keeps = 9

// A cell that's negative is quoted, and so are all those after it. These are what stands before
// each of the last four amounts, and after the last, when none of them is negative, when only what
// the client keeps is, and when the client's share is too.
const joints = [
  [joint(","), joint(","), joint(","), joint(","), joint("\n")],
  [joint(","), joint(","), joint(","), joint(",\"-"), joint("\"\n")],
  [joint(",\"-"), joint("\",\""), joint("\",\""), joint("\",\"-"), joint("\"\n")],
]

type JointSize = u8 where 1 <= it <= 4

// `comma_change` turns the comma at the end of a cell into the joint's first byte.
type Joint { comma_change: u64, text: u32, size: JointSize }

fn joint(text: Str) -> Joint {
  Joint { comma_change: u64(text.bytes[0] ^ ',') << 56, text: word_of(text), size: u8(text.size) }
}

// An ending's cell and its comma, as the last `size` bytes of `text`.
pub type Name { text: [u8; name_size], size: NameSize }

const name_size = 64

type NameSize = u8 where it <= name_size

// It's none if the cell is too long.
pub fn Name.of(cell: Str) -> Name? {
  if cell.size > name_size { return none }
  var text = [u8(0); name_size]
  text[name_size - cell.size..].copy_from(cell.bytes)
  Name { text, size: u8(cell.size) }
}

// This is far more than a line and its padding take, so that no store in it needs a guard.
const line_room = 512

// Adds the lines for a block whose first future has this number, counting from 0.
pub simd fn write(block: Block, script: Script, names: [Name], first: Size, edit out: List<u8>) {
  var numbers = no_cells, months = no_cells, cells = [no_cells; amount_count]
  var written = [[F64.nan(); width]; amount_count], text = [u8(0); width * line_room]
  for row in 0..block.router.rows {
    var amounts = [[0.0; width]; amount_count], signs = [u32(0); width], endings = [u32(0); width]
    for k in 0..width {
      closed = block.close(script, row, k)
      amounts[0][k] = closed.recovery
      amounts[1][k] = closed.percentage_fee
      amounts[2][k] = closed.hourly_fees
      amounts[3][k] = closed.client_costs
      amounts[4][k] = closed.owed_to_other_side
      amounts[5][k] = closed.already_paid
      amounts[client_share][k] = closed.client_share
      amounts[7][k] = closed.lawyer_costs
      amounts[8][k] = closed.cost_of_waiting
      amounts[keeps][k] = closed.keeps
      signs[k] = u32(closed.keeps < 0.0) + u32(closed.client_share < 0.0)
    }

    // Several columns are the same in every row.
    for at in 0..amount_count {
      if masks.bitmask_x16(k => amounts[at][k] != written[at][k]) != 0 {
        cells[at].write_cents(amounts[at])
        written[at] = amounts[at]
      }
    }

    numbers.write_numbers(u32(first + row * width + 1))
    months.write_months(block.delay[row])
    for at, set in script.endings {
      mask = block.router.sets[set][row]
      for k in 0..width {
        endings[k] = if has_lane(mask, k) { u32.wrap(at) } else { endings[k] }
      }
    }

    var start = text.size
    for lane in reverse 0..min(block.router.sets[routes.playing][row].count_ones(), width) {
      edit line = text[start - line_room..start]
      (between, name) = (joints[signs[lane]], names[endings[lane]])
      var end = cells[keeps].put_joined(lane, between[4], edit line, line_room)
      end = cells[8].put_joined(lane, between[3], edit line, end)
      end = cells[7].put_joined(lane, between[2], edit line, end)
      end = cells[client_share].put_joined(lane, between[1], edit line, end)
      end = cells[5].put_joined(lane, between[0], edit line, end)
      end = cells[4].put(lane, edit line, end)
      end = cells[3].put(lane, edit line, end)
      end = cells[2].put(lane, edit line, end)
      end = cells[1].put(lane, edit line, end)
      end = cells[0].put(lane, edit line, end)
      end = months.put(lane, edit line, end)
      line[end - name_size..end].copy_from(name.text)
      start -= line_room - numbers.put(lane, edit line, end - name.size)
    }

    out.extend(text[start..])
  }
}
