// A word, with its mask read.
import ./bad_input { bad, load_each, reading_picture }
import ./color { Rgba }
import ./contrast { Ratio }
import ./entry { Entry }
import ./job { Job }
import ./mask { Mask, Tone }
import ./png

pub data Word { text: Text, mask: Mask, ink: Rgba, required: Ratio }

pub fn load_words(folder: Path, asked: Job, words: [job.Word]) -> List<Word> {
  load_each(words, word => Word {
    text: word.text,
    mask: load_mask(folder, word, asked.tone(word)),
    ink: word.color.rgba,
    required: asked.required(word),
  })
}

// A mask can't be a JPEG, whose noise would count as letters.
fn load_mask(folder: Path, word: job.Word, tone: Tone?) -> Mask {
  entry = Entry.mask(word)
  picture = reading_picture(entry.name, () => png.decode(entry.bytes(folder), is_mask: true))
  Mask.of(picture, word.x, word.y, tone) catch problem { fail bad(entry.name, problem.message) }
}
