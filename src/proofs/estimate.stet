// Why the estimate's margins are wide enough.
part of estimate

proof fn entries_add_up(r: u8, g: u8, b: u8) {
  claim is_near(
    red.get(r) + green.get(g) + blue.get(b) + scaled_flare,
    light(color.rgba(r, g, b, 255)),
  )

  prove are_tables_right
  prove is_entry(red.get(r), light(color.rgba(r, 0, 0, 255)))
  prove is_entry(green.get(g), light(color.rgba(0, g, 0, 255)))
  prove is_entry(blue.get(b), light(color.rgba(0, 0, b, 255)))
}

proof fn inverse_is_close(lighter: u16, inverse: u16, ratio: Ratio, allowed: Int) {
  require inverse * ratio <= 100 * 65_536 <= (inverse + 1) * ratio
  require allowed * 65_536 <= lighter * inverse < (allowed + 1) * 65_536
  claim allowed * ratio <= 100 * lighter < (allowed + 2) * ratio

  prove allowed * 65_536 * ratio <= lighter * inverse * ratio
}

proof fn margins_are_enough(
  lighter: u16,
  darker: u16,
  allowed: u16,
  a: Light,
  b: Light,
  limit: Ratio,
) {
  require is_near(lighter, max(a, b)), is_near(darker, min(a, b))
  require allowed * limit <= 100 * lighter < (allowed + 2) * limit
  claim if contrast.is_below(a, b, limit) { allowed < darker + 4 }
  claim if allowed + 5 < darker { contrast.is_below(a, b, limit) }

  if allowed >= darker + 4 { prove (darker + 4) * limit <= 100 * lighter }

  if allowed + 5 < darker { prove 100 * (lighter + 3) < darker * limit }
}

proof fn Estimate.margins_hold(self, limit: Limit, k: Lane64) {
  claim if @ratio(k) < limit.ratio { limit.allowed(@lighter[k]) < @darker[k] +% 4 }
  claim if limit.allowed(@lighter[k]) +% 5 < @darker[k] { @ratio(k) < limit.ratio }

  margins_are_enough(
    @lighter[k],
    @darker[k],
    limit.allowed(@lighter[k]),
    light(@ground.pixel(k)),
    light(blend(@ground.pixel(k), @ink)),
    limit.ratio,
  )
}
