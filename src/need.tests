import io
import system { FakeDisk }
import ./helpers { plain_png, sketch }

with Fs, Disk, FileInfo, FileControl = FakeDisk.new()

test "no culprit is made up if a background has changed since it was measured" {
  io.make_folders("a")
  for name in ["photo.png", "word.png"] { io.save("a/{name}", plain_png(sketch(["#"]))) }
  io.save(
    "a/audit.json",
    """
      \{"ratio": 3, "backgrounds": ["photo.png"], "letters": "light", "screens": [
        \{"name": "s", "size": [1, 1], "words": [\{"text": "Hi", "color": "white", "mask": "word.png"}]}]}
      """,
  )

  loaded = audit.load("a")
  surveys = loaded.survey("a")
  expect of_screens(loaded, "a", surveys) is [:overlay(_, Culprit { background: 0, word: 0 })]
  io.save("a/photo.png", plain_png(sketch(["."])))
  expect of_screens(loaded, "a", surveys) fails BadInput { .. }
}
