import file_details
import system { FakeDisk }
import ./bad_input
import ./findings { Survey }
import ./helpers { plain_png, sketch }
import ./surveying

with Fs, Disk, FileInfo, FileControl = FakeDisk.new()

// Writes an audit in which every word fails on every background.
fn write_audit(background_count: Size, word_count: Size) {
  io.make_folders("a")
  backgrounds = List.filled_by(background_count, i => "photo{i}.png")
  masks = List.filled_by(word_count, i => "word{i}.png")
  for name in backgrounds + masks { Fs.files["a/{name}"] = plain_png(sketch(["#"])) }
  names = backgrounds.map(name => "\"{name}\"").join(", ")
  words = masks.map(name => `{"text": "Hi", "color": "white", "mask": "` + name + `"}`).join(", ")
  io.save(
    "a/audit.json",
    "\{\"ratio\": 3, \"letters\": \"light\", \"backgrounds\": [{names}], \"words\": [{words}]}",
  )
}

// Runs that audit with --out, and returns how many times it asked the disk about a file.
fn lookups_in_run() -> Int {
  before = FileInfo.stat.calls.size
  loaded = audit.load("a")
  _ = save(loaded, Findings.of(Survey.joined(surveying.survey(loaded, "a").surveys)), "a", "o")
  FileInfo.stat.calls.size - before
}

test "saving over the last run's pictures costs about what the first run did" {
  write_audit(30, 1)
  first = lookups_in_run()
  expect lookups_in_run() <= 2 * first
}

test "a run asks the disk about each file a few times, whatever the audit's shape" {
  (background_count, word_count, earlier_runs) = (each(1, 7, 20), each(1, 20), each(0..2))
  write_audit(background_count, word_count)
  for _ in 0..earlier_runs { _ = lookups_in_run() }
  file_count = 1 + word_count + 3 * background_count  // Each background gets two pictures.
  expect lookups_in_run() <= 4 * file_count
}

// A mask is a file whatever it's called, even if that's also a color or a gradient.
test "--out replaces no file that the audit reads, under any name" {
  mask = each("word.png", "red", "a-gradient()")
  linked = each("audit.json", "photo.png", "layer.png", mask)
  io.make_folders("a")
  for name in ["photo.png", "layer.png", mask] { io.save("a/{name}", plain_png(sketch(["#"]))) }
  io.save(
    "a/audit.json",
    """
      \{"ratio": 3, "backgrounds": ["photo.png"], "layers": ["layer.png"], "letters": "light",
        "words": [\{"text": "Hi", "color": "white", "mask": "{mask}"}]}
      """,
  )

  io.rename("a/{linked}", "a/1-photo-fixed.png")
  file_details.make_symlink("1-photo-fixed.png", "a/{linked}")
  before = io.read("a/{linked}")
  loaded = audit.load("a")
  expect save(
    loaded,
    Findings.of(Survey.joined(surveying.survey(loaded, "a").surveys)),
    "a",
    "a",
  ) fails bad_input.BadInput { message: "{linked}: --out would overwrite it" }

  expect io.read("a/{linked}") == before
}
