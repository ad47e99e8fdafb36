// Collects the pixels under each word, on one background at a time.
import ./audit { Audit }
import ./background { Background }
import ./bad_input { reading_picture }
import ./color { Rgba }
import ./layout { Layout }
import ./letters { Letters }
import ./mask { Mask }
import ./measure { Sample }
import ./per_size { PerSize }
import ./picture { Side }
import ./word { Word }

spec fn is_sample_of(sample: Sample, word: Word) -> Bool {
  sample.ink == word.ink
    and sample.required == word.required
    and sample.pixels.size == word.mask.places().size
}

// A layout, with its letters made ready for backgrounds of the usual size.
pub type Sampler { ready: PerSize<Letters> }
  claim if @ready.usual is some((_, letters)) { has_letters(@ready.layout, letters) }

pub fn samplers_of(audit: Audit, folder: Path) -> List<Sampler> {
  var samplers = List<Sampler>()
  for layout in audit.layouts() {
    samplers.push(Sampler { ready: PerSize.of(audit, folder, layout, letters_of) })
  }

  samplers
}

pub fn Sampler.samples(self, background: Background, name: Str) -> List<Sample> {
  // The report finds a reading's word, and the place of its worst pixel, by their indexes.
  claim if succeeds {
    result.size == @ready.layout.words.size
      and every i, word in @ready.layout.words { is_sample_of(result[i], word) }
  }

  var samples = List<Sample>()
  for i, pixels in take @pixels_under_words(background, name) {
    word = @ready.layout.words[i]
    samples.push(Sample { pixels, ink: word.ink, required: word.required })
  }

  samples
}

spec fn has_letters(layout: Layout, letters: Letters) -> Bool {
  letters.places.size == layout.words.size
    and every i, word in layout.words { letters.places[i] == word.mask.places() }
}

fn letters_of(layout: Layout, width: Side, height: Side) -> Letters {
  claim has_letters(layout, result)

  var masks = List<read Mask>()
  for word in layout.words { masks.push(word.mask) }
  Letters.of(masks, layout.layers, width, height)
}

fn Sampler.pixels_under_words(self, background: Background, name: Str) -> List<List<Rgba>> {
  claim if succeeds {
    result.size == @ready.layout.words.size
      and every i, word in @ready.layout.words { result[i].size == word.mask.places().size }
  }

  size = @ready.layout.size_of(background, name)
  reading_picture(name, () => @ready.use(size, letters_of, letters => letters.on(background)))
}
