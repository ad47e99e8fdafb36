// Decodes a JPEG's Huffman-coded coefficients (ITU T.81, annexes F and G), a strip at a time.
import cursor/bits { peek_at }
import ./area { Span }
import ./jpeg_codes {
  Huffman, Pairs, Refinements, bad_data, damaged, ends_block, pair_bits, signed, unsigned,
}
import ./jpeg_pixels { Block }
import ./jpeg_refine { Refiner }
import ./picture { Unreadable }

// What one scan holds of each block: the coefficients from `first` to `last` in zigzag order, down
// to the bit `low_bit`. A refinement has only that bit. A baseline scan has everything.
pub data Band { first: Size, last: Size, low_bit: Size, is_refinement: Bool }
  where first <= last <= 63, low_bit <= 13

// A component's part in a scan, which has `wide` by `tall` of its blocks in each unit.
pub data Member { component: Size, wide: Int, tall: Int, dc: Huffman?, ac: Huffman? }

// A scan has `across` by `down` units, and each strip has `rows_in_strip` rows of them. It restarts
// after every `interval` units, and `ends` says where each of those stretches ends in `data`.
pub data Scan {
  band: Band,
  members: List<Member>,
  across: Size,
  down: Size,
  rows_in_strip: Size,
  interval: Size,
  data: List<u8> = [],
  ends: List<Size> = [],
}

// Adds the data from `at` up to the next marker, and leaves `at` there.
pub fn Scan.add_stretch(edit self, file: [u8], edit at: Size) {
  loop {
    end = at + file[at..].find_or_end(0xff)
    @data.extend(file[at..end])
    at = end

    // A 0xff in the data is followed by 0, so that it doesn't look like a marker.
    if file.get(end + 1) != 0 { return @ends.push(@data.size) }
    @data.push(0xff)
    at += 2
  }
}

// A component's blocks in one row of the frame's units, `across` to a row. `wanted` has the blocks
// that are needed in each row, and the others may be left wrong.
pub data Strip {
  across: Size,
  blocks: List<Block>,
  wanted: List<List<Span>>,
  may_overflow: Bool = false,  // whether a refinement could take a coefficient out of range
}

// `empty_blocks` counts the blocks, from the next one, that have no new coefficients in this scan.
pub data Cursor { position: Size = 0, empty_blocks: Size = 0 }

type Codes = unused | pairs(Box<Pairs>) | refinements(Box<Refinements>)

pub type Reader {
  scan: read Scan,
  codes: List<Codes>,  // for each member
  previous_dcs: [Int; 3] = [0; 3],
  cursor: Cursor = Cursor {},
  stretches_begun: Size = 0,
  units_left: Size = 0,
}

pub fn Reader.of(scan: Scan) -> Reader {
  band = scan.band
  codes = scan.members.map(member => {
    if band.last == 0 { return Codes.unused }
    huffman = member.ac else return Codes.unused
    if band.is_refinement {
      :refinements(huffman.refinements(band.low_bit))
    } else {
      :pairs(huffman.pairs(band.low_bit))
    }
  })

  Reader { scan, codes }
}

pub fn missing_table() -> Unreadable { damaged("a table is missing") }

// Past its end the data reads as zeros, so this is called after each unit.
pub inline fn check_end(data: [u8], position: Size) {
  if position > 8 * data.size { fail damaged("it ends too soon") }
}

// Adds what the scan has of the strips with this number. A scan that's been cut short at a restart
// stops there.
pub fn Reader.read(edit self, number: Size, edit strips: [Strip], edit refiner: Refiner) {
  scan = @scan
  for row in 0..min(scan.rows_in_strip, scan.down - number * scan.rows_in_strip) {
    var done = 0
    while done < scan.across {
      if @units_left == 0 {
        if @stretches_begun == scan.ends.size { return }
        @restart()
      }

      units = Span { start: done, end: min(done + @units_left, scan.across) }
      @read_units(
        scan.data[..scan.ends[@stretches_begun - 1]],
        row,
        units,
        edit strips,
        edit refiner,
      )
      @units_left -= units.end - units.start
      done = units.end
    }
  }
}

fn Reader.restart(edit self) {
  @cursor = Cursor { position: 8 * (@scan.ends[..@stretches_begun].last() else 0) }
  @previous_dcs = [0; 3]
  @stretches_begun += 1
  @units_left = @scan.interval
}

fn Reader.read_units(
  edit self,
  data: [u8],
  row: Size,
  units: Span,
  edit strips: [Strip],
  edit refiner: Refiner,
) {
  band = @scan.band
  if band.first == 0 {
    if band.is_refinement { return @refine_dcs(data, row, units, edit strips) }
    return @read_blocks(data, row, units, edit strips)
  }

  // A scan of later coefficients has one member.
  member = @scan.members[0]
  huffman = member.ac else fail missing_table()
  edit strip = strips[member.component]
  edit blocks = strip.blocks.chunk(row, strip.across)[units.start..units.end]
  match @codes[0] {
    :pairs(pairs) =>
      read_band(data, huffman, pairs, band, edit @cursor, edit blocks, edit strip.may_overflow)
    :refinements(refinements) => {
      refiner.read(data, huffman, refinements, band, edit @cursor, edit blocks)
      if strip.may_overflow {
        return refiner.correct(band, edit blocks, Span { start: 0, end: blocks.size })
      }

      for span in strip.wanted[row] {
        (start, end) =
          (span.start.clamp(units.start, units.end), span.end.clamp(units.start, units.end))
        refiner.correct(band, edit blocks, Span {
          start: start - units.start,
          end: end - units.start,
        })
      }
    }
    :unused => panic("a member with a table has codes")
  }
}

// Where one of a unit's blocks is: at `first` in its strip, plus `step` for each unit before it.
data Slot { member: Size, component: Size, first: Size, step: Size }

fn Scan.slots(self, row: Size, strips: [Strip]) -> List<Slot> {
  var slots = List<Slot>()
  for i, member in @members {
    for y in 0..member.tall {
      for x in 0..member.wide {
        first = (row + y) * strips[member.component].across + x
        slots.push(Slot { member: i, component: member.component, first, step: member.wide })
      }
    }
  }

  slots
}

// A block's first coefficient is stored as its difference from the previous block's.
fn Reader.read_blocks(edit self, data: [u8], row: Size, units: Span, edit strips: [Strip]) {
  band = @scan.band
  slots = @scan.slots(row, strips)
  var cursor = @cursor, may_overflow = false
  for unit in units.start..units.end {
    for slot in slots {
      member = @scan.members[slot.member]
      edit block = strips[slot.component].blocks[slot.first + unit * slot.step]
      window = peek_at(data, cursor.position)
      (size, length) = (member.dc else fail missing_table()).next(window)
      if size > 15 { fail bad_data() }
      @previous_dcs[slot.member] += signed(window <<% length, size)
      block[0] = coefficient(@previous_dcs[slot.member], band.low_bit)
      cursor.position += length + size
      if band.last == 0 { continue }

      huffman = member.ac else fail missing_table()
      :pairs(pairs) = @codes[slot.member] else panic("a member with a table has codes")
      read_ac(
        data,
        huffman,
        pairs,
        1,
        63,
        0,
        window <<% (length + size),
        edit cursor,
        edit block,
        edit may_overflow,
      )
    }

    check_end(data, cursor.position)
  }

  @cursor = cursor
}

fn Reader.refine_dcs(edit self, data: [u8], row: Size, units: Span, edit strips: [Strip]) {
  slots = @scan.slots(row, strips)
  (start, count, low_bit) = (@cursor.position, units.end - units.start, @scan.band.low_bit)
  @cursor.position += count * slots.size
  check_end(data, @cursor.position)
  for i, slot in slots {
    edit blocks = strips[slot.component].blocks[..]
    for unit in 0..count {
      position = start + unit * slots.size + i
      bit = (data[position >> 3] >> (7 - (position & 7))) & 1
      blocks[slot.first + (units.start + unit) * slot.step][0] |= i16(bit) << low_bit
    }
  }
}

fn read_band(
  data: [u8],
  huffman: Huffman,
  pairs: Pairs,
  band: Band,
  edit saved: Cursor,
  edit blocks: [Block],
  edit may_overflow: Bool,
) {
  var cursor = saved
  for edit block in blocks {
    ahead = peek_at(data, cursor.position)
    read_ac(
      data,
      huffman,
      pairs,
      band.first,
      band.last,
      band.low_bit,
      ahead,
      edit cursor,
      edit block,
      edit may_overflow,
    )
    check_end(data, cursor.position)
  }

  saved = cursor
}

inline fn coefficient(value: Int, low_bit: Size) -> i16 {
  i16.of(value * (1 << low_bit)) else fail bad_data()
}

// `start` has the next few bits. Each pair is looked up by shifting the window that was loaded for
// the one before, so that it doesn't wait for a load of its own.
inline fn read_ac(
  data: [u8],
  huffman: Huffman,
  pairs: Pairs,
  first: Size,
  last: Size,
  low_bit: Size,
  start: u64,
  edit cursor: Cursor,
  edit block: Block,
  edit may_overflow: Bool,
) {
  if cursor.empty_blocks > 0 {
    cursor.empty_blocks -= 1
    return
  }

  var k = first, ahead = start
  while k <= last {
    window = peek_at(data, cursor.position)
    pair = pairs[Int(ahead >> (64 - pair_bits))]
    if k + pair.reach <= last {
      ahead = window <<% Int(pair.bits & 63)
      cursor.position += pair.bits & 63
      block[k + pair.first_at] = pair.first
      block[k + pair.second_at] = pair.second
      if pair.bits >= ends_block { return }
      k += Int(pair.reach) + 1
      continue
    }

    (symbol, length) = huffman.next(window)
    (zeros, size) = (symbol >> 4, symbol & 15)
    if size == 0 and zeros < 15 {
      cursor.empty_blocks = (1 << zeros) + unsigned(window <<% length, zeros) - 1
      cursor.position += length + zeros
      return
    }

    k += zeros
    if k > last { fail bad_data() }
    block[k] = coefficient(signed(window <<% length, size), low_bit)
    if block[k] == i16.min_value() { may_overflow = true }
    ahead = window <<% (length + size)
    cursor.position += length + size
    k += 1
  }
}
