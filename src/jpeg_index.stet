// Finds where each unit of a baseline scan starts, so that only those that are needed are decoded.
//
// That means passing over every code, which also checks them. Four cursors pass over a quarter
// each, side by side. The later ones start at a guess, and soon fall into step. What a cursor found
// is only used from a unit where the one before it has been seen to start too.
import cursor/bits { peek_at }
import ./jpeg_codes { Huffman, end_of_block, signed, sixteen_zeros }
import ./jpeg_scan { Scan, has_leftovers }

// A unit's place in the data, in bits, and each member's first coefficient in the unit before.
pub data Unit { position: u32, previous_dcs: [i16; 3] }

const skip_bits = 12
const skip_count = 1 << skip_bits

// A window has enough for three skips of this many bits.
const max_skip_bits = 22

// Passes the symbols in the next few bits, and `advance` coefficients.
data Skip { bits: u8, advance: u8 }

// These are added to `advance`, if the block ends or if there's no such skip.
const ends_block = 128
const no_skip = Skip { bits: 0, advance: 64 + ends_block }

// From the lowest bit, a state has 8 bits for its next coefficient, 8 for its block's turn in the
// unit, 16 for where its table of skips starts, and one that's set at a block's start.
// `next_states` is indexed by the low 16 plus a skip's `advance`, and has 0 if the skip doesn't
// fit.
type State = u64

const block_start: State = 1 << 32

type Tables {
  skips: List<Skip> = [],
  next_states: List<State> = [],
  dcs: List<Huffman> = [],
  acs: List<Huffman> = [],
  members: List<u8> = [],
}

fn Tables.of(scan: Scan) -> Tables? {
  var tables = Tables {}, starts = List<Int>()
  for i, member in scan.members {
    (dc, ac) = (try member.dc, try member.ac)
    if i == 0 or dc != tables.dcs[i - 1] or ac != tables.acs[i - 1] {
      add_skips(dc, ac, edit tables.skips)
    }

    tables.dcs.push(dc)
    tables.acs.push(ac)
    tables.members.grow_by(member.wide * member.tall, u8(i))
    starts.grow_by(member.wide * member.tall, tables.skips.size - 2 * skip_count)
  }

  tables.next_states.grow_to(256 * starts.size, 0)
  for turn, start in starts {
    next_turn = (turn + 1) % starts.size
    ended = block_start | u64((starts[next_turn] << 16) | (next_turn << 8))
    edit states = tables.next_states.chunk(turn, 256)
    for k in 1..64 {
      states[k] = u64(((start + skip_count) << 16) | (turn << 8) | k)
    }

    states[64] = ended
    states[ends_block + 1..ends_block + 64].fill(ended)
  }

  tables
}

// Adds the table for a block's start, and then the one for the rest of it.
fn add_skips(dc: Huffman, ac: Huffman, edit skips: List<Skip>) {
  // The table for `n` bits starts at 2^n, and is made from those for fewer.
  var shorter = List.filled(2 * skip_count, Skip { bits: 0, advance: 0 })
  for n in 1..=skip_bits {
    for i in 0..1 << n { shorter[(1 << n) + i] = skip_from(ac, false, i, n, shorter) }
  }

  start = skips.size
  for i in 0..skip_count { skips.push(skip_from(dc, true, i, skip_bits, shorter)) }
  skips.extend(shorter[skip_count..])
  for edit skip in skips[start..] {
    if skip.bits == 0 { skip = no_skip }
  }
}

// The skip for the `n` bits of `i`, which is empty if there's none.
inline fn skip_from(huffman: Huffman, is_dc: Bool, i: Int, n: Int, shorter: [Skip]) -> Skip {
  (symbol, length) = huffman.next_within(u64(i) << (64 - n), n)
  (zeros, size) = if is_dc { (0, symbol) } else { (symbol >> 4, symbol & 15) }
  bits = length + size
  if length == 0 or size > max_dc_size or bits > max_skip_bits {
    return Skip { bits: 0, advance: 0 }
  }

  if not is_dc and size == 0 and symbol != sixteen_zeros {
    return if symbol == end_of_block {
      Skip { bits: u8(length), advance: ends_block }
    } else {
      Skip { bits: 0, advance: 0 }
    }
  }

  left = max(n - bits, 0)
  rest = shorter[(1 << left) + (i & ((1 << left) - 1))]
  fits = bits + rest.bits <= max_skip_bits and zeros + 1 + rest.advance % ends_block < 64
  if fits {
    Skip { bits: u8(bits + rest.bits), advance: u8(zeros + 1 + rest.advance) }
  } else {
    Skip { bits: u8(bits), advance: u8(zeros + 1) }
  }
}

// No picture's first coefficients differ by more bits than this.
const max_dc_size = 11

// It stands in `starts` for the blocks of a unit that had something unusual.
const in_doubt: u32 = 0xffff_ffff

// `starts` has the position of each block so far, from the start of a unit.
type Cursor { position: Int, limit: Int, state: State, starts: List<u32> }

fn Tables.first_state(self) -> State { @next_states[@next_states.size - 256 + 64] }

// Passes one symbol of any length. After one that's unusual, it guesses that a unit starts next.
fn Cursor.pass_symbol(edit self, tables: Tables, data: [u8]) {
  (k, member) = (@state & 0xff, tables.members[Int((@state >> 8) & 0xff)])
  huffman: read Huffman = if k == 0 { tables.dcs[member] } else { tables.acs[member] }
  (symbol, length) = huffman.next_within(peek_at(data, @position), 16)
  (zeros, size) = if k == 0 { (0, symbol) } else { (symbol >> 4, symbol & 15) }
  is_end = k > 0 and symbol == end_of_block
  is_usual = length > 0
    and if k == 0 { size <= max_dc_size } else { is_end or size > 0 or symbol == sixteen_zeros }
  @state = if is_usual {
    tables.next_states[Int(@state & 0xffff) + if is_end { ends_block } else { zeros + 1 }]
  } else {
    0
  }

  @position += if @state == 0 { 1 } else { length + size }
  if @state == 0 {
    unit_size = tables.members.size
    @starts.truncate((@starts.size - 1).round_down(unit_size) + 1)
    @starts.grow_by(unit_size - 1, in_doubt)
    @starts.grow_by(unit_size, in_doubt)
    @state = tables.first_state()
  }

  if @state >= block_start { @starts.push(u32(@position)) }
}

const cursor_count = 4
const mark_room = 1024

// Moves the cursors until one of them has reached its limit.
fn advance<n>(
  tables: Tables,
  data: [u8],
  edit cursors: [Cursor],
  edit marks: [u32; cursor_count * mark_room],
) {
  var places = [u64(0); n], states = [u64(0); n]
  loop {
    var rounds = mark_room / 3 - 1
    for i in 0..n {
      rounds = min(rounds, (cursors[i].limit - cursors[i].position).ceil_div(3 * max_skip_bits))
      (places[i], states[i]) =
        (u64(cursors[i].position) + u64(i * mark_room) * block_start, cursors[i].state)
    }

    if rounds <= 0 { return }
    stuck = take_skips(
      tables.skips,
      tables.next_states,
      data,
      rounds,
      edit places,
      edit states,
      edit marks,
    )
    for i in 0..n {
      (cursors[i].position, cursors[i].state) = (Int(places[i] % block_start), states[i])
      cursors[i].starts.extend(marks[i * mark_room..Int(places[i] / block_start)])
    }

    if stuck < n { cursors[stuck].pass_symbol(tables, data) }
  }
}

// A place has a position in its low half, and where its next mark goes in the top. Each skip marks
// where it ends, and the mark is kept if a block starts there. Returns which cursor came to a
// symbol that no skip fits, or `n` if none did.
simd fn take_skips<n>(
  skips: [Skip],
  next_states: [State],
  data: [u8],
  rounds: Int,
  edit places: [u64; n],
  edit states: [State; n],
  edit marks: [u32; cursor_count * mark_room],
) -> Int {
  for _ in 0..rounds {
    for i in 0..n {
      var place = places[i], state = states[i]
      position = Int(u32.wrap(place))
      var ahead = data.load_be64(position >> 3) <<% (position & 7)
      for _ in 0..3 {
        skip = skips[Int(u32.wrap(state) >> 16) + Int(ahead >> (64 - skip_bits))]
        next = next_states[Int(u16.wrap(state)) + Int(skip.advance)]
        if next == 0 {
          (places[i], states[i]) = (place, state)
          return i
        }

        ahead = ahead <<% Int(skip.bits & 63)
        moved = place +% u64(skip.bits)
        marks[Int(moved >> 32)] = u32.wrap(moved)
        (place, state) = (moved +% (next & block_start), next)
      }

      (places[i], states[i]) = (place, state)
    }
  }

  n
}

// Returns none if the scan has restarts, or anything that's unusual or wrong. It then has to be
// read in full.
pub fn index(scan: Scan, data: [u8]) -> List<Unit>? {
  if scan.interval < scan.across * scan.down or 8 * data.size >= 1 << 31 { return none }
  tables = try Tables.of(scan)
  (unit_size, count) = (tables.members.size, scan.across * scan.down)
  share = max(8 * (data.size - 8), 0) / cursor_count
  var marks = [u32(0); cursor_count * mark_room]
  var cursors = List.filled_by(cursor_count, i => {
    var starts: List<u32> = [u32(i * share)]
    starts.reserve_exact(count * unit_size / 3)
    Cursor { position: i * share, limit: (i + 1) * share, state: tables.first_state(), starts }
  })

  advance<cursor_count>(tables, data, edit cursors, edit marks)
  var units = Units { found: List<Unit>(), left: count }
  units.found.reserve_exact(count)
  var known = 0, used = 0
  advance<1>(tables, data, edit cursors[..1], edit marks)
  for next in 1..cursor_count {
    advance<1>(tables, data, edit cursors[next..=next], edit marks)
    if meet(tables, data, edit cursors[..next][known], cursors[next..][0]) is some(shared) {
      starts = cursors[known].starts[used..]
      try units.add(tables, data, starts)
      (known, used) = (next, shared)
    }
  }

  edit last = cursors[known]
  while last.position <= 8 * data.size and last.starts.size - used <= units.left * unit_size {
    last.pass_symbol(tables, data)
  }

  try units.add(tables, data, last.starts[used..])
  if units.left == 0 and not has_leftovers(data, units.end) { units.found } else { none }
}

// Moves `known` to the start of a unit that `guess` has too, and returns where that is in its
// starts.
fn meet(tables: Tables, data: [u8], edit known: Cursor, guess: Cursor) -> Size? {
  (unit_size, first_state) = (tables.members.size, tables.first_state())
  var at = 0
  while at < guess.starts.size {
    if guess.starts[at] == in_doubt or guess.starts[at] < known.position {
      at += unit_size
    } else if guess.starts[at] == known.position and known.state == first_state {
      return at
    } else {
      known.pass_symbol(tables, data)
    }
  }

  none
}

// `end` is the position after the last unit that's been found.
type Units { found: List<Unit>, left: Size, end: Size = 0, dcs: [Int; 3] = [0; 3] }

// `starts` begins at a unit. Adds each that's followed by the start of another.
fn Units.add(edit self, tables: Tables, data: [u8], starts: [u32]) -> ()? {
  unit_size = tables.members.size
  count = min((starts.size - 1) / unit_size, @left)
  if not starts[..=count * unit_size].all(start => start <= 8 * data.size) { return none }
  first = @found.size
  for unit in 0..count {
    @found.push(Unit { position: starts[unit * unit_size], previous_dcs: [0; 3] })
  }

  for member, huffman in tables.dcs {
    turn = tables.members.find(u8(member)) else panic("each member has a block")
    blocks = tables.members.count(each => each == member)
    var dc = @dcs[member]
    for unit, edit record in @found[first..] {
      record.previous_dcs[member] = i16(dc)
      for start in starts[unit * unit_size + turn..][..blocks] {
        window = peek_at(data, start)
        (size, length) = huffman.next_within(window, 16)
        dc += signed(window <<% length, size)
        if i16.of(dc) is none { return none }
      }
    }

    @dcs[member] = dc
  }

  if count > 0 { @end = starts[count * unit_size] }
  @left -= count
  ()
}
