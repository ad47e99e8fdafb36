const samples = embed "../samples/profiles/"

test "sRGB is told from other color spaces" {
  (name, profile) = samples[each(0..samples.size)]
  expect is_srgb(profile) == name.starts_with("srgb")
}

test "a profile that's cut short isn't taken for sRGB" {
  (_, profile) = samples[each(0..samples.size)]
  for end in 0..300 { expect not is_srgb(profile[..end]) }
}
