# Notes

## Rules that must always hold
1. A ratio is never rounded up into a pass.
2. A word fails if even one of its pixels fails, on any background, and otherwise it passes. The
   vector code finds the same failures as the plain version.
3. An overlay that's given, for one screen or for all, makes every word there pass on every
   background, when the final whole-number pixels are measured again. Every fainter overlay of that
   color fails, and if none is given, none works. For an overlay in steps, this holds among the
   whole steps up to 100%. It's the proposal rounded up whenever that works, and otherwise the
   faintest step of either color that does.
4. What can't be measured never passes. An empty mask or a letter that's off the picture is an
   error. So is a damaged picture or a background with any transparency, wherever the words are, and
   even if that part is cropped away. A JPEG with a whole byte of compressed data left over, after
   any scan or restart interval, is damaged.
5. Every pixel of a word's letters is measured, whichever way round the audit says its mask is. If
   it doesn't say, an opaque mask whose edge isn't all black gets no verdict.
6. A screen's pixels are exactly the picture's averages by area, rounded once. So its numbers and
   verdict are those of an ordinary audit of pictures that were cut by hand by that rule.
7. A gradient that runs straight across has identical rows, and one that runs straight down has
   identical columns.

## Other rules

### Measuring and the report
- Brightness is kept to 15 places, and doubt counts against the word. So a ratio that's within
  about 10^-12 of its limit can fail. Black on white is exactly 21.
- Words that overlap are each measured against the background, and not against each other.
- If several of a word's pixels share its lowest ratio, in hundredths, the report names the first in
  reading order.
- An overlay's percentage is rounded up, so that it converts back to the same opacity.
- If a dark step and a light one are equally faint, the proposal's color wins.
- A dark mask gives the same report and pictures as its negative does as a light one.

### audit.json
- `letters`, `step`, `screens`, a `position` and a screen's `layers` can't be null. Nor can there be
  a null `size` or `words` beside `screens`.
- A `step` can't be written as `5.0`, and a screen can't have one of its own.
- `size` is at most 65,535 each way, as a JPEG's is.
- A background's `picture` can't be a color or a gradient.
- The audit's `layers` have to be readable even if every screen replaces them. Only the screens that
  use a picture layer have to have its size.
- If an audit has several mistakes, the first is reported: masks, then layers, then backgrounds.
  With screens, every screen's masks come first, then the audit's layers, then each screen's own
  layers and whether they and its words fit it.

### Files
- Files are named relative to the audit's folder, and can't be outside it.
- Only a color's name, including `transparent`, clashes with a file. `#fff`, `rgb(…)` and a
  gradient are never files.
- For that clash and for "Not from this run", a folder or a link to nothing isn't a file. A link
  that leaves its folder can't be followed, and counts as one.
- A mask, background or layer that begins `data:` is never a file's name, so such a file is written
  `./data:…`. A data URL's base64 has its padding, and no spaces, line breaks or URL-safe letters.
- If the `--out` folder can't be listed, there's a warning on standard error in place of the "Not
  from this run" lines.
- Saved pictures are compressed for speed, and not for size.

### Pictures
- A picture is turned as its first Exif data says, if that comes before its pixels.
- Exif's whole numbers are those of 8, 16 or 32 bits, so a fraction or a float is refused even if
  it's 1. Exif data that's cut short is ignored, unless it has already given the orientation another
  kind or count than one unsigned 16-bit number.
- A picture that names no color space is taken as sRGB. A color profile counts as sRGB if it has
  sRGB's primaries, shows each level within one level of where sRGB does, and has no lookup table.
- A PNG is damaged if a chunk that bears on its pixels is repeated or out of place. Exif data is let
  off if it wouldn't change the picture's turn.
- CMYK, 12-bit, lossless and arithmetic-coded JPEGs are refused.
- A 16-bit PNG is cut to its high 8 bits, but a mask's pixel is only clear, pure black or pure
  white if all 16 say so. An opacity whose high 8 bits are all set counts as opaque.
