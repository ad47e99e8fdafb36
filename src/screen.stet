// The screens that an audit lists.
import ./bad_input { BadInput, bad }
import ./crop { Crop, Photo, Position }
import ./entry { Entry, load_layers }
import ./job { Job }
import ./layout { Layout }
import ./paint { Paint }
import ./picture { Side }
import ./word { Word, load_words }

pub data Screen {
  name: Text,
  size: (Side, Side),
  position: Position,
  layers: List<Paint>,
  words: List<Word>,
}

pub fn Screen.layout(self) -> Layout {
  Layout { screen_name: @name, size: @size, layers: @layers, words: @words }
}

// A background's own position wins.
pub fn Screen.crop(self, photo: Photo, position: Position?) -> Crop {
  Crop.of(photo, @size.0, @size.1, position else @position)
}

// This takes two passes, because a mistake in any screen's masks is reported before one in any
// layer (see NOTES.md).
pub fn load_screens(folder: Path, asked: Job, listed: [job.Screen]) -> List<Screen> {
  var words = List<List<Word>>(), names = Set<Text>()
  for written in listed {
    if not names.add(written.name) {
      fail bad("audit.json", "two screens are called {written.name}")
    }

    words.push(load_words(folder, asked, written.words) catch e { fail e.on_screen(written.name) })
  }

  shared_layers = load_layers(folder, asked.layers)
  var screens = List<Screen>()
  for s, own_words in take words {
    written = listed[s]
    {
      screen = Screen {
        name: written.name,
        size: (written.size.0, written.size.1),
        position: written.position,
        layers: if written.layers is some(own) { load_layers(folder, own) } else { shared_layers },
        words: own_words,
      }

      screen.check_fit(written.layers else asked.layers)
      screens.push(screen)
    } catch e {
      fail e.on_screen(written.name)
    }
  }

  screens
}

// A screen has its own size, so this doesn't depend on any background. `layers` has them as they're
// written.
fn Screen.check_fit(self, layers: [Text]) {
  (width, height) = @size
  pixels = "{width} by {height} pixels"
  for i, layer in @layers {
    if layer.size() is some(size) and size != @size {
      fail bad(Entry.layers(layers)[i].name, "it isn't {pixels}, and layers aren't scaled")
    }
  }

  if @words.first_where(word => not word.mask.fits(width, height)) is some(word) {
    fail BadInput { message: "\"{word.text}\" runs off its {pixels}" }
  }
}
