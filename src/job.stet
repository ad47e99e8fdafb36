// What the auditor asks for, as it's written in audit.json.
import colors
import json { Json }
import ./contrast { Ratio }
import ./mask { Tone }

// A ratio with more places is refused, so that it can't be rounded to one that's easier to meet.
pub type Required = Decimal(2) where 1 <= it <= 21, "must be from 1 to 21"

type Length = u16 where it > 0, "can't be 0"

// Each background and layer is a CSS color, a CSS linear gradient or the name of a picture.
// A `Tone??` tells a null from a field that's left out.
pub data Job {
  ratio: Required,
  size: (Length, Length)? = none,
  backgrounds: List<Text>,
  layers: List<Text> = [],
  letters: Tone?? = none,
  words: List<Word>,
}
  where backgrounds.size > 0, "there are no backgrounds",
    words.size > 0, "there are no words",
    letters != some(none), "letters can't be null"

// `mask` names a PNG, or holds one as a data URL. (x, y) is where the top left corner of the mask
// goes.
pub data Word {
  text: Text,
  mask: Text,
  x: i32 = 0,
  y: i32 = 0,
  color: colors.Color,
  ratio: Required? = none,
  letters: Tone?? = none,
} where letters != some(none), "letters can't be null"

pub Job is Json

pub fn Job.required(self, word: Word) -> Ratio { (word.ratio else @ratio).units }

pub fn Job.tone(self, word: Word) -> Tone? { word.letters else try @letters }
