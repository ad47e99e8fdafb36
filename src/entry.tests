import colors

fn as_mask(text: Str) -> Entry {
  Entry.mask(job.Word {
    text: "Hi",
    mask: text,
    color: colors.parse("red") else panic("it's a color"),
  })
}

test "a layer is a data URL, a color, a gradient, or else a file" {
  (text, kind) = each(
    (each("data:", "data:linear-gradient(red, blue)"), Kind.data_url),
    (each("red", "#f00", "rgb(255 0 0)"), Kind.color(0xff0000ff)),
    (each("linear-gradient(red, blue)", "radial-gradient()"), Kind.gradient),
    (each("red.png", "./red", "./data:", "linear-gradient(red, blue).png"), Kind.file),
  )
  layer = Entry.layers([text])[0]
  expect layer.kind == kind and (layer.file_name() is not none) == (kind is :file)
  expect layer.name == if kind is :data_url { "layer 1" } else { text }

  // A mask is never a color or a gradient.
  expect as_mask(text).kind == if kind is :data_url { kind } else { Kind.file }
}
