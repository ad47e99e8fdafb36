// Reads a scan that starts each block: a baseline one, or a progressive one of first coefficients.
//
// Where a block ends can't be predicted, so the main loop has no branch for it. It takes steps, and
// each one chooses the block and the table for the next.
import cpu/simd512
import cursor/bits { peek_at }
import ./area { Span }
import ./jpeg_codes { Step, bad_data, ends_block, signed, step_bits, step_count, steps, unsigned }
import ./jpeg_transform { Block }
import ./jpeg_scan { Cursor, Scan, Strip, check_end, missing_table }

// What follows a step in some block: the table of its later steps, or else the next block and the
// table of that one's first.
data Link { table: u16, next_table: u16, next_block: u32 }

// `order` has a strip's blocks as the scan gives them, and `members` has whose each of a unit's is.
pub type BlockReader {
  scan: read Scan,
  order: List<u32>,
  members: List<u8>,
  steps: List<Step> = [],
  first_tables: List<u16> = [],  // for each member
  links: List<Link> = [],        // these two are for each of the strip's blocks
  turns: List<u8> = [],
  previous_dcs: [i16; 3] = [0; 3],
}

pub fn BlockReader.of(scan: Scan, strip: Strip) -> BlockReader {
  from scan

  var reader = BlockReader { scan, order: [], members: [] }
  for i, member in scan.members { reader.members.grow_by(member.wide * member.tall, u8(i)) }
  for row in 0..scan.rows_in_strip {
    for unit in 0..scan.across {
      for member in scan.members {
        for y in row..row + member.tall {
          start = strip.components[member.component].row(y).start + unit * member.wide
          for block in start..start + member.wide { reader.order.push(u32(block)) }
        }
      }
    }
  }

  if not scan.band.is_refinement { reader.link(strip.blocks.size) }
  reader
}

fn BlockReader.link(edit self, block_count: Size) {
  (members, has_ac) = (@scan.members, @scan.band.last > 0)
  for i, member in members {
    if i > 0 and member.dc == members[i - 1].dc and member.ac == members[i - 1].ac {
      @first_tables.push(@first_tables[i - 1])
      continue
    }

    @first_tables.push(u16(@steps.size))
    if member.dc is none or (has_ac and member.ac is none) {
      @steps.grow_by(2 * step_count, jpeg_codes.no_step)
    } else if has_ac {
      @steps.append(steps(member.dc, member.ac))
      @steps.append(steps(none, member.ac))
    } else {
      @steps.append(steps(member.dc, none))
    }
  }

  @links = List.filled(block_count, Link { table: 0, next_table: 0, next_block: 0 })
  @turns = List.filled(block_count, 0)
  for i, block in @order {
    turn = i % @members.size
    @turns[block] = u8(turn)
    @links[block] = Link {
      table: @first_tables[@members[turn]] + step_count,
      next_table: @first_tables[@members[(turn + 1) % @members.size]],
      next_block: @order.get(i + 1) else u32(block_count),
    }
  }
}

pub fn BlockReader.restart(edit self, previous_dcs: [i16; 3]) { @previous_dcs = previous_dcs }

// The next coefficient is at `k` in `block`.
data Place { block: Size, k: Size }

// Reads some of the units in one of a strip's rows.
pub fn BlockReader.read(
  edit self,
  data: [u8],
  row: Size,
  units: Span,
  edit cursor: Cursor,
  edit blocks: [Block],
) {
  (start, end) = (
    (row * @scan.across + units.start) * @members.size,
    (row * @scan.across + units.end) * @members.size,
  )
  if @scan.band.is_refinement {
    return refine(data, @order[start..end], @scan.band.low_bit, edit cursor, edit blocks)
  }

  if @scan.band.last > 0 { clear(@order[start..end], edit blocks) }
  stop = Int(@links[@order[end - 1]].next_block)
  var place = Place { block: @order[start], k: 0 }
  {
    while place.block != stop {
      first_table = @first_tables[@members[@turns[place.block]]]
      table = if place.k == 0 { first_table } else { first_table + step_count }
      take_steps(data, @steps, @links, table, stop, edit place, edit cursor.position, edit blocks)
      if place.block != stop {
        @take_symbol(data, edit place, edit cursor, edit blocks[place.block])
      }
    }
  } catch problem {
    @add_up_dcs(start, end, edit blocks)  // One that's out of range would have come first.
    fail problem
  }

  @add_up_dcs(start, end, edit blocks)
}

simd fn clear(order: [u32], edit blocks: [Block]) {
  simd512.enable()
  for block in order {
    for k in 0..64 { blocks[block][k] = 0 }
  }
}

// Stops at the block `stop`, near the end of the data, or where no step fits.
fn take_steps(
  data: [u8],
  all_steps: [Step],
  links: [Link],
  first_table: u16,
  stop: Size,
  edit place: Place,
  edit position: Size,
  edit blocks: [Block],
) {
  require links.size == blocks.size

  var next = position >> 3
  if next + 16 > data.size { return }
  var ahead = data.load_be64(next) <<% (position & 7), count = u64(56 - (position & 7))
  var block: Int = place.block, k = u64(place.k), table = Int(first_table)
  next += 7
  loop {
    // This leaves 56 bits: enough for two steps, and to look up a third without waiting for more.
    index = Int(ahead >> (64 - step_bits))
    if next > data.size - 8 { break }
    ahead |= data.load_be64(next) >> Int(count & 63)
    next += Int((63 - (count & 63)) >> 3)
    count |= 56
    if block == stop
        or not take_step(
          all_steps[table + index],
          links,
          edit ahead,
          edit count,
          edit block,
          edit k,
          edit table,
          edit blocks,
        ) {
      break
    }

    second = Int(ahead >> (64 - step_bits))
    if block == stop
        or not take_step(
          all_steps[table + second],
          links,
          edit ahead,
          edit count,
          edit block,
          edit k,
          edit table,
          edit blocks,
        ) {
      break
    }
  }

  (place, position) = (Place { block, k: Int(k) }, 8 * next - Int(count))
}

inline fn take_step(
  step: Step,
  links: [Link],
  edit ahead: u64,
  edit count: u64,
  edit block: Int,
  edit k: u64,
  edit table: Int,
  edit blocks: [Block],
) -> Bool {
  end = k + step.advance
  if end > 63 { return false }
  link = links[block]
  edit coefficients = blocks[block]
  coefficients[Int(k + step.first_at)] = step.first
  coefficients[Int(k + step.second_at)] = step.second
  coefficients[Int(end - 1)] = step.last(ahead)
  ahead = ahead <<% Int(step.bits & 63)
  count = count -% u64(step.bits & 63)
  ends = step.bits >= ends_block
  k = if ends { 0 } else { end }
  table = if ends { link.next_table } else { link.table }
  block = if ends { link.next_block } else { block }
  true
}

// Each symbol after a block's first is a run of zeros and the size of the coefficient after them,
// or else ends the block.
fn BlockReader.take_symbol(
  self,
  data: [u8],
  edit place: Place,
  edit cursor: Cursor,
  edit block: Block,
) {
  turn = Int(@turns[place.block])
  member = @scan.members[@members[turn]]
  window = peek_at(data, cursor.position)
  if place.k == 0 {
    (size, length) = (member.dc else fail missing_table()).next(window)
    block[0] = i16(signed(window <<% length, size))
    cursor.position += length + size
    place.k = 1
  } else {
    huffman = member.ac else fail missing_table()
    place.k =
      jpeg_scan.read_ac_symbol(window, huffman, @scan.band, place.k, edit cursor, edit block)
  }

  if place.k <= @scan.band.last { return }
  if turn == @members.size - 1 { check_end(data, cursor.position) }
  place = Place { block: @links[place.block].next_block, k: 0 }
}

// A block's first coefficient is stored as its difference from the previous block's.
fn BlockReader.add_up_dcs(edit self, start: Size, end: Size, edit blocks: [Block]) {
  (order, unit_size, scale) = (@order[start..end], @members.size, 1 << @scan.band.low_bit)
  var first = 0
  for i, member in @scan.members {
    var dc = Int(@previous_dcs[i])
    for unit in first..order.size by unit_size {
      for block in order[unit..unit + member.wide * member.tall] {
        dc += blocks[block][0]
        blocks[block][0] = i16.of(dc * scale) else fail bad_data()
      }
    }

    @previous_dcs[i] = i16(dc)
    first += member.wide * member.tall
  }
}

fn refine(data: [u8], order: [u32], low_bit: Size, edit cursor: Cursor, edit blocks: [Block]) {
  check_end(data, cursor.position + order.size)
  step = i16(1 << low_bit)
  for some_blocks in order.chunks(32) {
    var ahead = peek_at(data, cursor.position)
    for block in some_blocks {
      blocks[block][0] |= i16(ahead >> 63) *% step
      ahead = ahead <<% 1
    }

    cursor.position += some_blocks.size
  }
}
