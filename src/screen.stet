// The words and layers that go over the backgrounds, and the screens that show them.
import ./background { Background }
import ./bad_input { BadInput, bad, reading_picture }
import ./crop { Crop, Photo, Position }
import ./entry { Entry, load_layers }
import ./job { Job }
import ./paint { Paint }
import ./picture { Side }
import ./word { Word, load_words }

// One layout of the words and layers, which is measured on every background. An audit that lists no
// screens has one with no `device`, which scales nothing.
pub data Screen { device: Device?, size: (Side, Side)?, layers: List<Paint>, words: List<Word> }
  where device is none or size is not none

pub data Device { name: Text, position: Position }

// What the report calls a background on this screen.
pub fn Screen.title(self, entry: Entry) -> Text {
  if @device is some(device) { "{entry.name} on {device.name}" } else { entry.name }
}

pub fn load_screens(folder: Path, asked: Job, listed: [job.Screen]) -> List<Screen> {
  var screens = List<Screen>(), names = Set<Text>()
  for written in listed {
    if not names.add(written.name) {
      fail bad("audit.json", "two screens are called {written.name}")
    }

    screens.push(Screen {
      device: Device { name: written.name, position: written.position },
      size: (written.size.0, written.size.1),
      layers: [],
      words: load_words(folder, asked, written.words) catch e { fail e.on_screen(written.name) },
    })
  }

  shared_layers = load_layers(folder, asked.layers)
  for s, written in listed {
    {
      screens[s].layers = if written.layers is some(own) {
        load_layers(folder, own)
      } else {
        shared_layers
      }

      screens[s].check_fit(written.layers else asked.layers, written.size.0, written.size.1)
    } catch e {
      fail e.on_screen(written.name)
    }
  }

  screens
}

// With screens, this doesn't depend on any background. `layers` has them as they're written.
fn Screen.check_fit(self, layers: [Text], width: Side, height: Side) {
  pixels = "{width} by {height} pixels"
  for i, layer in @layers {
    if layer.size() is some(size) and size != (width, height) {
      fail bad(Entry.layers(layers)[i].name, "it isn't {pixels}, and layers aren't scaled")
    }
  }

  if @words.first_where(word => not word.mask.fits(width, height)) is some(word) {
    fail BadInput { message: "\"{word.text}\" runs off its {pixels}" }
  }
}

// A background's own position wins.
pub fn Screen.crop(self, photo: Photo, position: Position?) -> Crop {
  (some(device), some((width, height))) = (@device, @size) else panic("only a device scales")
  Crop.of(photo, width, height, position else device.position)
}

// Fails unless the background has the right size, and room for the words.
pub fn Screen.size_of(self, shown: Background, name: Str) -> (Side, Side) {
  // A letter that's off the picture is an error, and is never left out.
  claim if succeeds {
    every word in @words {
      every place in word.mask.places() { 0 <= place.x < result.0 and 0 <= place.y < result.1 }
    }
  }

  (width, height) = reading_picture(name, () => shown.size(@layers, @size))
  if @words.first_where(word => not word.mask.fits(width, height)) is some(word) {
    reading_picture(name, () => shown.check(width, height))
    fail bad(name, "\"{word.text}\" runs off its {width} by {height} pixels")
  }

  (width, height)
}
