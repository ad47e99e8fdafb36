# Notes

## Open questions
None.

## Rules that must always hold
1. A ratio is never rounded up into a pass.
2. A word fails if even one of its pixels fails, on any background, and otherwise it passes. The
   vector code finds the same failures as the plain version.
3. A proposed overlay makes every word pass on every background, when the final whole-number pixels
   are measured again.
4. Every fainter overlay of that color fails. If none is proposed, no opacity of it works.
5. What can't be measured never passes. A damaged picture, an empty mask or a letter that's off the
   picture is an error.
6. Every pixel of a word's letters is measured, whichever way round the audit says its mask is.
7. An opaque mask whose edge isn't all black gets no verdict unless the audit says which way round
   it is.
8. A screen's pixels are exactly the picture's averages by area, rounded once. So its numbers and
   verdict are those of an ordinary audit of pictures that were cut by hand by that rule.
9. Rules 3 and 4 hold for the overlay that's given for one screen, and for the one for all of them.
10. Damage or transparency in a background is an error even where it's cropped away.
11. An overlay that's given in steps is a whole number of them, and at most 100%. Rules 3, 4 and 9
    hold for it, among the steps. It's the proposal rounded up, whenever that works. Otherwise it's
    the faintest step of either color that does, or there's none.
12. A step changes no measurement, "Faintest" line, "Proposed" line or exit code.
13. A JPEG with a whole byte of compressed data left over, after any scan or restart interval, never
    gets a verdict, wherever the words are.
14. A gradient that runs straight across has identical rows, and one that runs straight down has
    identical columns.

## Other rules
- Contrast is WCAG 2's, on sRGB, at every pixel that a letter touches, with the text's full color.
- A dark or light overlay is black or white, in the 255 steps of an 8-bit opacity.
- Pictures in other color spaces, such as a phone's Display P3, are refused and never converted. So
  are gradients that CSS mixes in Oklab.
- A CSS color outside sRGB is clamped. A PNG that gives only a gamma of 2.2, and a JPEG that names
  Adobe RGB only in its Exif data, are measured as sRGB.
- Brightness is kept to 15 places, and doubt counts against the word. So a ratio that's within
  about 10^-12 of its limit can fail. Black on white is exactly 21.
- If several of a word's pixels share its lowest ratio, in hundredths, the report names the first in
  reading order.
- If the dark and light overlays are equally faint, the dark one is proposed. In steps, the
  proposal's color wins a tie.
- `step` is a whole percentage that divides 100, and is for the whole audit. Anything else is bad
  input, even null or `5.0`.
- A percentage becomes an opacity out of 255 as it does in a layer: to the nearest, with halves up.
- With a step, fixed pictures show the overlay in steps for all screens. If no step works, none are
  saved, even if there's a proposal.
- An overlay's percentage is rounded up, so that it converts back to the same opacity.
- A dark mask gives the same report and pictures as its negative does as a light one.
- Any `letters` but "light" or "dark" is bad input, even null.
- A picture is turned as its first Exif data says, if that comes before its pixels. One that names
  no color space is taken as sRGB.
- Exif's whole numbers are those of 8, 16 or 32 bits, so a fraction or a float is refused even if
  it's 1. Exif data that's cut short is ignored, unless it has already given the orientation another
  kind or count than one unsigned 16-bit number.
- A color profile counts as sRGB if it has sRGB's primaries, shows each level within one level of
  where sRGB does, and has no lookup table.
- A PNG is damaged if a chunk that bears on its pixels is repeated or out of place. Exif data is let
  off if it wouldn't change the picture's turn.
- CMYK, 12-bit, lossless and arithmetic-coded JPEGs are refused, and so are animated PNGs.
- A 16-bit PNG is cut to its high 8 bits, but a mask's pixel is only clear, pure black or pure
  white if all 16 say so. An opacity whose high 8 bits are all set counts as opaque.
- Words that overlap are each measured against the background, and not against each other.
- `size` is at most 65,535 each way, as a JPEG's is.
- Files are named relative to the audit's folder, and can't be outside it.
- Only a color's name, including `transparent`, clashes with a file. `#fff`, `rgb(…)` and a
  gradient are never files.
- For that clash and for "Not from this run", a folder or a link to nothing isn't a file. A link
  that leaves its folder can't be followed, and counts as one.
- A mask, background or layer that begins `data:` is never a file's name, so such a file is written
  `./data:…`. A data URL holds only a PNG. Its base64 has its padding, and no spaces, line breaks or
  URL-safe letters.
- If an audit has several mistakes, the first is reported: masks, then layers, then backgrounds.
  With screens, every screen's masks come first, then the audit's layers, then each screen's own
  layers and whether they and its words fit it.
- The audit's `layers` have to be readable even if every screen replaces them. Only the screens that
  use a picture layer have to have its size.
- A background's `picture` can't be a color or a gradient. With no position, it gets the screen's.
- `screens`, a `position` or a screen's `layers` can't be null. Nor can there be a null `size` or
  `words` beside `screens`.
- Saved pictures are compressed for speed, and not for size.
- `--out` replaces pictures of the same name, but never an input.
- If the `--out` folder can't be listed, there's a warning on standard error in place of the "Not
  from this run" lines.
