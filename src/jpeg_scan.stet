// Decodes a JPEG's Huffman-coded coefficients (ITU T.81, annexes F and G), a strip at a time.
import cpu/simd512
import cursor/bits { peek_at }
import ./area { Span, merged }
import ./jpeg_blocks { BlockReader }
import ./jpeg_codes {
  Huffman, Step, bad_data, damaged, ends_block, signed, step_bits, step_count, unsigned,
}
import ./jpeg_transform { Block }
import ./jpeg_index { Unit }
import ./jpeg_refine { Refiner, Symbols }
import ./picture { Unreadable }

// What one scan holds of each block: the coefficients from `first` to `last` in zigzag order, down
// to the bit `low_bit`. A refinement has only that bit. A baseline scan has everything.
pub data Band { first: Size, last: Size, low_bit: Size, is_refinement: Bool }
  where first <= last <= 63, low_bit <= 13

// A component's part in a scan, which has `wide` by `tall` of its blocks in each unit.
pub data Member { component: Size, wide: Int, tall: Int, dc: Huffman?, ac: Huffman? }

// A scan has `across` by `down` units, and each strip has `rows_in_strip` rows of them. It restarts
// after every `interval` units. Its data is from `start` in the file, and `ends` says where each of
// those stretches ends in that.
pub data Scan {
  band: Band,
  members: List<Member>,
  across: Size,
  down: Size,
  rows_in_strip: Size,
  interval: Size,
  start: Size,
  ends: List<Size> = [],
}

pub fn Scan.data(self, file: [u8]) -> [u8] {
  from file

  file[@start..][..@ends.last() else 0]
}

// Moves the data from `at` up to the next marker to the end of the scan's, and leaves `at` there.
pub fn Scan.add_stretch(edit self, edit file: [u8], edit at: Size) {
  var to = @start + (@ends.last() else 0)
  loop {
    end = at + file[at..].find_or_end(0xff)

    // A 0xff in the data is followed by 0, so that it doesn't look like a marker.
    is_stuffed = file.get(end + 1) == 0
    count = end - at + Int(is_stuffed)
    file.copy_items(at, to, count)
    to += count
    at = if is_stuffed { end + 2 } else { end }
    if not is_stuffed { return @ends.push(to - @start) }
  }
}

// The blocks in one row of the frame's units.
pub data Strip { blocks: List<Block>, components: List<Rows> }

// A component's blocks are from `start` in a strip, `across` to a row. `wanted` has the blocks that
// are needed in each row, and the others may be left wrong.
pub data Rows {
  start: Size,
  across: Size,
  wanted: List<List<Span>>,
  may_overflow: Bool = false,  // whether a refinement could take a coefficient out of range
}

pub fn Rows.row(self, y: Size) -> Span {
  Span { start: @start + y * @across, end: @start + (y + 1) * @across }
}

pub simd fn Strip.clear(edit self) {
  simd512.enable()
  for edit block in @blocks {
    for k in 0..64 { block[k] = 0 }
  }
}

// `empty_blocks` counts the blocks, from the next one, that have no new coefficients in this scan.
pub data Cursor { position: Size = 0, empty_blocks: Size = 0 }

// A scan of later coefficients has one member.
type Kind = blocks(BlockReader) | band(List<Step>) | refinement(Box<Symbols>) | no_table

pub type Reader {
  scan: read Scan,
  data: [u8],
  kind: Kind,
  index: List<Unit>? = none,
  cursor: Cursor = Cursor {},
  stretches_begun: Size = 0,
  units_left: Size = 0,
}

// `is_sparse` says whether so few blocks will be wanted that it pays to pass over the others.
pub fn Reader.of(scan: Scan, file: [u8], strip: Strip, is_sparse: Bool) -> Reader {
  from scan, file

  (band, data) = (scan.band, scan.data(file))
  if band.first == 0 {
    index = if is_sparse and band.last > 0 { jpeg_index.index(scan, data) } else { none }
    return Reader { scan, data, kind: :blocks(BlockReader.of(scan, strip)), index }
  }

  huffman = scan.members[0].ac else return Reader { scan, data, kind: :no_table }
  if band.is_refinement {
    return Reader { scan, data, kind: :refinement(jpeg_refine.symbols(huffman)) }
  }

  Reader { scan, data, kind: :band(jpeg_codes.steps(none, huffman, max_size: 15 - band.low_bit)) }
}

pub fn missing_table() -> Unreadable { damaged("a table is missing") }

// Past its end the data reads as zeros, so this is called after each unit.
pub inline fn check_end(data: [u8], position: Size) {
  if position > 8 * data.size { fail damaged("it ends too soon") }
}

// Whether a whole byte is left, when the last block of some data ends at `position`. Damage often
// decodes as blocks that are too short, and then this is the only sign of it.
pub fn has_leftovers(data: [u8], position: Size) -> Bool { position + 8 <= 8 * data.size }

// Adds what the scan has of the strip with this number. A scan that's been cut short at a restart
// stops there.
pub fn Reader.read(edit self, number: Size, edit strip: Strip, edit refiner: Refiner) {
  (scan, data) = (@scan, @data)
  for row in 0..min(scan.rows_in_strip, scan.down - number * scan.rows_in_strip) {
    if @index is some(units) and edit @kind is :blocks(reader) {
      for span in scan.wanted_units(row, strip) {
        unit = units[(number * scan.rows_in_strip + row) * scan.across + span.start]
        var cursor = Cursor { position: unit.position }
        reader.restart(unit.previous_dcs)
        reader.read(data, row, span, edit cursor, edit strip.blocks)
      }

      continue
    }

    var done = 0
    while done < scan.across {
      if @units_left == 0 {
        if @stretches_begun == scan.ends.size { return }
        @restart()
      }

      units = Span { start: done, end: min(done + @units_left, scan.across) }
      so_far = data[..scan.ends[@stretches_begun - 1]]
      @read_units(so_far, row, units, edit strip, edit refiner)
      @units_left -= units.end - units.start
      if @units_left == 0 and has_leftovers(so_far, @cursor.position) {
        fail damaged("it has leftover compressed data")
      }

      done = units.end
    }
  }
}

fn Scan.wanted_units(self, row: Size, strip: Strip) -> List<Span> {
  var spans = List<Span>()
  for member in @members {
    for wanted in strip.components[member.component].wanted[row..row + member.tall] {
      for blocks in wanted {
        spans.push(Span {
          start: blocks.start / member.wide,
          end: blocks.end.ceil_div(member.wide),
        })
      }
    }
  }

  merged(spans)
}

fn Reader.restart(edit self) {
  @cursor = Cursor { position: 8 * (@scan.ends[..@stretches_begun].last() else 0) }
  if edit @kind is :blocks(reader) { reader.restart([0; 3]) }
  @units_left = min(@scan.interval, @scan.across * @scan.down - @stretches_begun * @scan.interval)
  @stretches_begun += 1
}

fn Reader.read_units(
  edit self,
  data: [u8],
  row: Size,
  units: Span,
  edit strip: Strip,
  edit refiner: Refiner,
) {
  if edit @kind is :blocks(reader) {
    return reader.read(data, row, units, edit @cursor, edit strip.blocks)
  }

  (band, member) = (@scan.band, @scan.members[0])
  huffman = member.ac else fail missing_table()
  edit rows = strip.components[member.component]
  edit blocks = strip.blocks[rows.row(row).start..][units.start..units.end]
  if @kind is :band(steps) {
    if read_band(data, huffman, steps, band, edit @cursor, edit blocks) { rows.may_overflow = true }
  }

  if @kind is :refinement(symbols) {
    refiner.read(data, huffman, symbols, band, edit @cursor, edit blocks)
    wanted: [Span] = if rows.may_overflow { [units] } else { rows.wanted[row] }
    for span in wanted {
      (start, end) =
        (span.start.clamp(units.start, units.end), span.end.clamp(units.start, units.end))
      refiner.correct(band, edit blocks, Span {
        start: start - units.start,
        end: end - units.start,
      })
    }
  }
}

// Returns whether any coefficient is the lowest that there can be. Each step is looked up by
// shifting the window that was loaded for the one before, so that it doesn't wait for a load of its
// own.
simd fn read_band(
  data: [u8],
  huffman: Huffman,
  all_steps: [Step],
  band: Band,
  edit saved: Cursor,
  edit blocks: [Block],
) -> Bool {
  (steps, first, end, scale) =
    (all_steps[..step_count], band.first, band.last + 1, i16(1 << band.low_bit))
  var cursor = saved, has_lowest = false, i = 0, ahead = peek_at(data, cursor.position)
  while i < blocks.size {
    if cursor.empty_blocks > 0 {
      skipped = min(cursor.empty_blocks, blocks.size - i)
      (i, cursor.empty_blocks) = (i + skipped, cursor.empty_blocks - skipped)
      continue
    }

    edit block = blocks[i]
    var k = first
    while k < end {
      window = peek_at(data, cursor.position)
      step = steps[Int(ahead >> (64 - step_bits))]
      if k + step.advance + Int(step.bits >= ends_block) > end {
        start = cursor.position
        k = read_ac_symbol(window, huffman, band, k, edit cursor, edit block)
        has_lowest = has_lowest or block[min(k, end) - 1] == i16.min_value()
        ahead = window <<% (cursor.position - start)
        continue
      }

      block[k + step.first_at] = i16(step.first) *% scale
      block[k + step.second_at] = i16(step.second) *% scale
      k += step.advance
      block[k - 1] = step.last(window) *% scale
      ahead = window <<% Int(step.bits & 63)
      cursor.position += step.bits & 63
      if step.bits >= ends_block { break }
    }

    check_end(data, cursor.position)
    i += 1
  }

  saved = cursor
  has_lowest
}

// Reads a run of zeros and the coefficient after them, or the block's end. Returns the next place.
pub inline fn read_ac_symbol(
  window: u64,
  huffman: Huffman,
  band: Band,
  k: Size,
  edit cursor: Cursor,
  edit block: Block,
) -> Size {
  (symbol, length) = huffman.next(window)
  (zeros, size) = (symbol >> 4, symbol & 15)
  if size == 0 and zeros < 15 {
    // Only a progressive scan can end more than one block.
    if band.first == 0 and zeros > 0 { fail bad_data() }
    cursor.empty_blocks = (1 << zeros) + unsigned(window <<% length, zeros) - 1
    cursor.position += length + zeros
    return 64
  }

  if k + zeros > band.last { fail bad_data() }
  block[k + zeros] =
    i16.of(signed(window <<% length, size) * (1 << band.low_bit)) else fail bad_data()
  cursor.position += length + size
  k + zeros + 1
}
