// What goes over every background. An audit has a layout for each screen, or else just one.
import ./background { Background }
import ./bad_input { bad, reading_picture }
import ./paint { Paint }
import ./picture { Side }
import ./word { Word }

// With no `size`, each background brings its own. `screen_name` is for the report and the names of
// pictures.
pub data Layout { screen_name: Str?, size: (Side, Side)?, layers: [Paint], words: [Word] }

// Fails unless the background has the right size, and room for the words.
pub fn Layout.size_of(self, shown: Background, name: Str) -> (Side, Side) {
  // A letter that's off the picture is an error, and is never left out.
  claim if succeeds {
    every word in @words {
      every place in word.mask.places() { 0 <= place.x < result.0 and 0 <= place.y < result.1 }
    }
  }

  (width, height) = reading_picture(name, () => shown.size(@layers, @size))
  if @words.first_where(word => not word.mask.fits(width, height)) is some(word) {
    reading_picture(name, () => shown.check(width, height))
    fail bad(name, "\"{word.text}\" runs off its {width} by {height} pixels")
  }

  (width, height)
}
