// What the auditor asks for, as it's written in audit.json.
import colors
import json { Json }
import ./contrast { Ratio }
import ./crop { Position }
import ./mask { Tone }
import ./step_size { StepSize }

// A ratio with more places is refused, so that it can't be rounded to one that's easier to meet.
pub type Required = Decimal(2) where 1 <= it <= 21, "must be from 1 to 21"

type Length = u16 where it > 0, "can't be 0"

// Each background and layer is a CSS color, a CSS linear gradient, or a picture's name or data URL.
// A `T??` tells a null from a field that's left out.
pub data Job {
  ratio: Required,
  step: StepSize?? = none,
  size: (Length, Length)?? = none,
  backgrounds: List<Background>,
  layers: List<Text> = [],
  letters: Tone?? = none,
  words: List<Word>? = none,
  screens: List<Screen>? = none,
}
  where backgrounds.size > 0, "there are no backgrounds",
    screens is not none or (words is some(given) and given.size > 0), "there are no words",
    letters != some(none), "letters can't be null",
    step != some(none), "step can't be null",
    screens?.size != 0, "there are no screens",
    screens is none or (size is none and words is none), "size and words go inside each screen",
    screens is not none or backgrounds.all(each => each is :plain(_)),
    "a background can only be an object if there are screens"

pub type Background = plain(Text) | placed(Placed)
pub data Placed { picture: Text, position: Position? = none }

const name_characters = ascii_set_where(c => c is 'a'..='z' | '0'..='9')

// It goes in the names of files.
type Name = Text
  where 1 <= it.size <= 20 and it.bytes.all(c => name_characters.has(c)),
    "must be 1 to 20 characters from a-z and 0-9"

pub data Screen {
  name: Name,
  size: (Length, Length),
  position: Position = (50, 50),
  layers: List<Text>? = none,
  words: List<Word>,
} where words.size > 0, "there are no words"

// `mask` names a PNG, or holds one as a data URL. (x, y) is where the top left corner of the mask
// goes.
pub data Word {
  text: Text,
  mask: Text,
  x: i32 = 0,
  y: i32 = 0,
  color: colors.Color,
  ratio: Required? = none,
  letters: Tone?? = none,
} where letters != some(none), "letters can't be null"

pub Job is Json { null_is_none = false }
Background is Json { tag = :untagged }
Placed is Json { null_is_none = false }
Screen is Json { null_is_none = false }

// The name of the screen that a mistake in this JSON is in, if it's in one that has a name.
pub fn screen_at(source: [u8], mistake: json.Error) -> Text? {
  index = try (try mistake.path.strip_prefix("screens[")).cut(']').0.to_int()
  doc = json.parse_with(source, json.Options { allow_duplicates: true }) catch _ { return none }
  try doc.at("screens").item(index).at("name").as_text()
}

pub fn Job.required(self, word: Word) -> Ratio { (word.ratio else @ratio).units }

pub fn Job.tone(self, word: Word) -> Tone? { word.letters else try @letters }
