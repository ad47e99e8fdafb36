// Why counting a mask's bits counts the pixels that fail.
part of measure

proof fn passes_if_none_fail(sample: Sample, overlay: Rgba) {
  claim (failing_in(sample, overlay, sample.pixels.size) == 0) == passes(sample, overlay)
}

// A group adds one to the count for each bit in its mask of failures.
proof fn count_group(sample: Sample, overlay: Rgba, at: Size, count: Size, found: u64) {
  require count <= group_size, at + count <= sample.pixels.size
  require every k in 0..group_size {
    has_bit(found, k)
      == (k < count and ratio_at(sample.pixels[at + k], overlay, sample.ink) < sample.required)
  }

  claim failing_in(sample, overlay, at + count)
    == failing_in(sample, overlay, at) + found.count_ones()

  prove every n in 0..=count {
    failing_in(sample, overlay, at + n) == failing_in(sample, overlay, at) + bits_below(found, n)
  }

  prove every n in count..=group_size { bits_below(found, n) == bits_below(found, count) }

  ones_are_bits(found)
}

spec fn bits_below(mask: u64, end: Int) -> Int { range_list(0, end).count(k => has_bit(mask, k)) }

proof fn ones_are_bits(mask: u64) { claim mask.count_ones() == bits_below(mask, 64) }
