# legible

legible checks whether text can be read over photographs and gradients. A heading can pass a
contrast check in one corner of a photograph and vanish in another, so legible measures the contrast
at every pixel of every letter. It reports the words that fail, marks them in pictures, and finds
the faintest black or white overlay that makes every word pass on every background.

## Running an audit

An audit is a folder. It holds your background pictures, a *mask* for each word, and a file called
`audit.json` that says where each word goes. A mask is a small PNG of just that word, such as white
letters on black. It tells legible which pixels the letters cover.

The folder demo/ is an audit of a banner with six words, on two photographs and a gradient. To build
the program and run that audit, give these two commands in the project's folder:

    $ stet build -o tmp/legible
    $ tmp/legible demo --out tmp/marked
    sunset.jpg: 1 of 6 words fails
      "light" is under 3.00:1 at 1,310 of 4,304 pixels, down to 1.00:1 at (603, 151)
    snow.jpg: 3 of 6 words fail
      "Chase" is under 3.00:1 at 206 of 4,502 pixels, down to 1.95:1 at (193, 170)
      "Guided" is under 4.50:1 at 500 of 614 pixels, down to 2.14:1 at (106, 224)
      "mountain" is under 4.50:1 at 582 of 709 pixels, down to 1.79:1 at (240, 229)
    linear-gradient(120deg, #123, #367): every word passes (lowest 8.57:1)

    Faintest dark overlay:  #0000006a, opacity 106/255 (41.6%)
    Faintest light overlay: none works
    Proposed: put #0000006a under the text. Measured again, every word passes (lowest 3.01:1).

    Saved 1-sunset-marked.png
    Saved 1-sunset-fixed.png
    Saved 2-snow-marked.png
    Saved 2-snow-fixed.png
    Saved 3-linear-gradient-120deg-123-fixed.png

The report lists the words that fail on each background, with the place where each is hardest to
read. It then proposes a fix. Here, black at an opacity of 41.6% between the backgrounds and the
text makes every word pass. Opacities go in whole numbers from 0 to 255, and 105 would be too faint.

`--out` is optional, and names a folder to save pictures in. A marked picture has each failing word
boxed, and its failing pixels in magenta. A fixed picture shows the text over the proposed overlay.

The exit code is 0 if every word passes, 1 if any fails, 2 for bad input, and 3 if output couldn't
be written.

## Writing your own

This `audit.json` measures two of the demo's words. To try it, copy demo/ and save it in the copy.

```json
{
  "ratio": 4.5,
  "size": [800, 400],
  "backgrounds": ["sunset.jpg", "linear-gradient(120deg, #123, #367)"],
  "layers": ["rgb(0 0 0 / 10%)"],
  "words": [
    {"text": "Chase", "mask": "masks/chase.png", "x": 70, "y": 112, "color": "white", "ratio": 3},
    {"text": "walks", "mask": "masks/walks.png", "x": 270, "y": 212, "color": "#ffffffe6"}
  ]
}
```

- Each of the `words` has a `text`, which is what the report calls it, and a `mask`. The mask shows
  the word white on black, black on white or in any color on transparent. Its top left corner goes
  at `x` and `y`, which are 0 if they're left out. Every pixel that the letters touch, however
  faintly, is measured with the word's full `color`, which may be translucent.
- A mask that's black on white also needs `"letters": "dark"`, in its word or beside the audit's
  `ratio`. See "Masks" below.
- `ratio` is the WCAG 2 contrast to require, from 1 to 21 with up to two places. A word can have
  its own.
- Each of the `backgrounds` is a PNG or JPEG in sRGB, a CSS color, or a CSS `linear-gradient`. It
  has to be opaque. Every word is measured on every background.
- `layers` are optional, are written in the same ways, and may be translucent. They go over every
  background, from the bottom up. A proposed overlay goes over them, and under the text.
- `size` is only needed if a background is a color or a gradient. Without screens, pictures are
  never scaled, so supply them at the size they're shown.

## Screens

To audit a banner on several screens from the original photographs, give `screens` in place of
`size` and `words`. This also runs in a copy of demo/.

```json
{
  "ratio": 4.5,
  "backgrounds": [{"picture": "sunset.jpg", "position": [80, 30]}, "snow.jpg"],
  "screens": [
    {"name": "phone", "size": [390, 640], "position": [70, 50], "layers": ["#0003"], "words": [
      {"text": "Chase", "mask": "masks/chase.png", "x": 30, "y": 200, "color": "white"}]},
    {"name": "desktop", "size": [800, 400], "words": [
      {"text": "Chase", "mask": "masks/chase.png", "x": 70, "y": 112, "color": "white"}]}
  ]
}
```

- Each screen has its own `name`, of 1 to 20 characters from a-z and 0-9, and a `size` and `words`
  as above. If it has `layers`, they replace the audit's.
- Every background is measured on every screen. A picture is scaled until it just covers the screen,
  and what overhangs is cut off. Colors and gradients are drawn at the screen's size. Layers and
  masks are never scaled.
- A `position` says which part of a picture is kept. It's two whole percentages, across and down,
  and is [50, 50] if it's left out. A background's own position wins over the screen's.

The report goes screen by screen, and calls each background `sunset.jpg on phone`. Its places are
the screen's pixels. If any word fails, each screen gets a line with the overlay that would be
proposed for it alone. demo/screens has the demo's banner on three screens:

    $ tmp/legible demo/screens | grep alone
    phone alone needs #00000065 (39.7%), set by "Chase" on sunset.jpg.
    tablet alone needs #0000005d (36.5%), set by "mountain" on snow.jpg.
    desktop alone needs #0000006a (41.6%), set by "light" on sunset.jpg.

"Set by" names the first background and word that fail when that overlay is 1/255 fainter. The
closing lines and the exit code are for all the screens together, and so is the overlay in the fixed
pictures. Pictures have their screen's size, and names like `phone-1-sunset-marked.png`.

## Steps

If your design system only has overlays in steps, put `"step": 5` beside the audit's `ratio`, with
or without screens. It's a whole percentage that divides 100. If any word fails, the report then has
one more closing line, to paste into a style sheet. The measurements, the proposal and the exit code
stay the same. For the demo, the report ends like this:

    Proposed: put #0000006a under the text. Measured again, every word passes (lowest 3.01:1).
    In steps of 5%: rgb(0 0 0 / 45%).

- It's the proposal rounded up to a step. A percentage becomes an opacity as it does in a layer, to
  the nearest with halves up, so 45% is 115/255.
- A stronger overlay can break a word that passed, so the step is measured too. If a word would
  fail, you get the faintest step that works, which may be much stronger or of the other color.
- Fixed pictures show the overlay in steps. If no step works, the line is
  `In steps of 5%: none works.`, even if there's a proposal, and no fixed pictures are saved.
- A screen's line that names an overlay ends with the same sentence, for that screen alone.

## What's proved, and what's tested

The program decodes the pictures, draws each background with its layers, gathers the pixels under
the letters, and measures them. The rules below are proved of one stage at a time. Decoding, most of
the drawing, and handing each stage's result to the next are only tested. So it isn't proved that
the pixels that are measured are the ones in your files. Nor do the proofs rule out a crash.

These are proved:
- **Ratios.** A ratio is never rounded up, as long as the tables of each color's brightness are
  right.
- **Measuring.** The fast vector code finds just what measuring one pixel at a time would: the
  number that fail, the lowest ratio, and the first pixel that has it.
- **The verdict.** An audit passes exactly when every measured pixel meets its word's ratio. A valid
  command line always runs the audit, and then the exit code is 0 only if it passes, and 1 only if
  it fails.
- **Overlays.** The dark or light overlay that's found makes every measured pixel pass, and every
  fainter one of that color fails. If none is found, no opacity works. The lowest ratio that's given
  for it is the true one. The fainter of the two is proposed, or the dark one in a tie.
- **One screen alone.** It needs no overlay exactly when all of its measured pixels pass. Otherwise
  its overlay makes them all pass, and no fainter one of either color does. If it gets none, none
  works. The word that sets the overlay is the first to fail when that's 1/255 fainter.
- **Steps.** An overlay in steps, for one screen or for all, is a whole number of them and at most
  100%. It makes every measured pixel pass, and no fainter step of either color does. It's the
  proposal rounded up whenever that works. If none is given, no step works. The rules above hold
  whatever the step.
- **Scaling.** A picture's scaled size and what's cut off are as described under "Scaling for a
  screen", and each scaled pixel is exactly the average that's given there, in the vector code too.
  Only a picture that's opaque all over is scaled.
- **Blending.** When one color is laid over another, each channel is rounded to the nearest whole
  number, in the vector code too.
- **Masks.** Every pixel of a mask counts as a letter, once, unless it's the paper. The paper is
  whatever is fully clear, if the mask has any transparency. Otherwise it's pure black, or pure
  white if `letters` is "dark". Nothing proves that your mask is that way round.
- **Bad masks.** A mask is refused if it has no letter pixels, or if one is off a background. An
  opaque one is also refused if `letters` is left out and its edge isn't all black, or for the two
  plain mistakes under "Limits".
- **Gathering.** Every letter pixel is in the part of the background that's to be drawn, and is
  copied from its own place there. Each word is measured with its own color and ratio, at as many
  pixels as its letters have.

These two are checked on every run, which stops with no verdict if one is false:
- Every row that has letters is drawn, once, from the top.
- Every background's readings are recorded, once.

The rest is only tested:
- **Between the stages.** Tests check that a word is measured on the pixels that were gathered for
  it, that every screen counts toward the verdict and the overlay, and that a background's readings
  are filed under its own name and screen, in whatever order the backgrounds finish.
- **Brightness.** The tables are compared with 40-digit decimals. The built program also counts the
  failures among all 16,777,216 colors exactly, for five words.
- **Decoding and drawing.** Reading PNG and JPEG matches libpng and libjpeg-turbo bit for bit on the
  samples. Tests cover Exif turns, gradients, which part of each layer goes where and in what order,
  and that all that's under the letters is drawn. They keep plain versions of the JPEG decoder,
  decompression, PNG's filters and the drawing, and compare the fast ones with them on generated and
  damaged input.
- **Hard stops.** Which side of one a pixel is on is compared with whole-number arithmetic, for
  sides, corners and diagonals. Tests also check that a gradient that runs straight across or down
  has identical rows or columns.
- **Reading audit.json.** Tests cover its base64, which ratio, color, place and `letters` each word
  gets, and that a color's name never hides a file.
- **Bad pictures.** Tests check that damaged, translucent, animated or non-sRGB pictures are
  refused, and which Exif orientations are. Leftover data is tried after each scan and restart
  interval of the sample JPEGs. The limits below say what can get through.
- **Screens.** Tests check which size, position and layers each screen gets, and that "set by" goes
  through its backgrounds and words in the report's order. A screen's report and pictures are
  compared with those of an ordinary audit of a picture that was cut by a plain version of the rule.
- **Steps.** Tests check that a percentage has the same opacity in steps as in a layer, which color
  wins a tie when the rounded proposal fails, and that fixed pictures show the overlay in steps.
- **Decoding a mask.** Tests check that a 16-bit one keeps its faintest pixels either way round, and
  that a dark mask is drawn as its negative would be as a light one.
- **The `--out` folder.** Tests check that no input is replaced, and which pictures are named as not
  from this run. It's proved only that the check for inputs comes before any picture is saved.
- **The report and the pictures.** The whole reports, the marks and the fixed pictures of 624 random
  audits are compared with a separate model in Python. They have light and dark masks, and 128 of
  them have screens and 372 have a step.

To check all of this, run `stet prove --thorough` and then `stet test --thorough --scripts`.

## Fine points

### Masks
`letters` says which way round the opaque masks are. A word can have its own.
- With `"light"`, the letters are every pixel that isn't pure black.
- With `"dark"`, they're every pixel that isn't pure white, so off-white paper is measured too.
- If it's left out, a mask whose whole outer edge is pure black is light, and any other is refused.
- It makes no difference to a mask with any transparency.

### Pictures inside audit.json
In place of a file's name, a `mask` can be `data:image/png;base64,` and then the PNG in standard
base64, as a browser's canvas gives it. Messages call that `the mask of "Chase"`, and never print
its data. A background or a layer can be such a PNG too. It's called `background 2` or `layer 1`, by
its place in its list, wherever a file's name would be used.

### Colors and gradients
- A gradient has an angle in `deg` or a side or corner, and stops in percent. Its colors are names,
  hex, `rgb`, `hsl` or `hwb`. Any others are refused, since CSS doesn't mix them in sRGB.
- A pixel has the gradient's color at its middle. At a hard stop, where two colors share a place,
  that's the color after the stop, and a middle within a millionth of a pixel may count as at it.
- `0deg`, `90deg`, `180deg` and `270deg`, give or take whole turns, draw exactly what their sides
  do.
- A background or a layer that's a color's name, such as `snow`, is bad input if the folder has a
  file of that name. Write `./snow` for the file, or the color in hex.

### Scaling for a screen
- After any Exif turn, a background picture is scaled up or down, keeping its shape, until it just
  covers the screen. The side that overhangs is rounded up to whole pixels, and the whole picture is
  stretched to that size.
- The `position`'s share of the overhang, rounded down, is cut from the left or top, and the rest
  from the other end.
- Each scaled pixel is the average of the picture's pixels that it covers, weighted by area, in each
  8-bit channel. It's rounded once, to the nearest, with halves up.

### Old pictures
`--out` replaces pictures of the same name, but never an input, and it removes nothing. For each
file directly in that folder whose name ends `-marked.png` or `-fixed.png`, and that this run didn't
save, the report ends with a line such as `Not from this run: 1-snow-fixed.png`. They're sorted by
their names' bytes, and don't change the exit code.

## Limits

- A browser may round a blend or dither a gradient a level differently, so leave a level or two of
  margin if that matters to you. It also smooths a scaled picture a little differently, so a
  screen's pixels won't be exactly its own, above all at sharp edges.
- An audit is taken at its word about `letters`. Only the plainest mistakes are refused: a light
  mask with a pure white edge all around something darker, and a dark one with a pure black edge all
  around something lighter. With any other mistake the space around the letters is measured, and a
  word can pass where it vanishes.
- A black shape on white that fills its mask's whole edge, such as a tightly cropped box, looks just
  like a light mask. Give it a white margin, and say that it's dark.
- Many text colors or screens take a lot of memory. Each different pair of a text color and a ratio
  takes about 256 KB on each screen, so 500 colors on 10 screens take 1.3 GB. A picture layer takes
  its decoded size on each screen too, at 4 bytes a pixel.
- A picture that's listed at two positions has one name in the report, so "set by" doesn't say which
  of them it means.
- A background or a layer in another color space, such as a phone's Display P3, is refused and never
  converted. An animated PNG is refused too.
- A CSS color outside sRGB is clamped. A PNG that gives only a gamma of 2.2, and a JPEG that names
  Adobe RGB only in its Exif data, are measured as sRGB. A screen may show any of them differently.
- A JPEG or a PNG is only turned by an Exif orientation that's one unsigned 16-bit number. A single
  whole number of another kind that isn't from 2 to 8 means no turn. Any other orientation is bad
  input, in a background, a layer or a mask, since there's no telling what a browser will show.
- A JPEG is damaged if a whole byte of compressed data is left over after the last block of a scan
  or a restart interval. Fill bytes of 0xff before a marker are allowed, and so is anything after
  the picture's end marker. A JPEG that's padded with other bytes must be saved again.
- A JPEG has no checksum, so some damage still can't be found. One whose blocks still end in the
  right place is read, even with impossible coefficients, and a word can pass on the wrong pixels.

## Speed

These are for 500 photographs of 2560 by 1440 pixels (two thirds baseline JPEG, a quarter
progressive and the rest PNG), under a gradient and a tint, with 30 words of 176,000 letter pixels,
on four cores of an AMD EPYC.

|                                     | With AVX-512 | With AVX2 | Memory |
|-------------------------------------|--------------|-----------|--------|
| The report                          | 0.85 s       | 1.1 s     | 30 MB  |
| With `--out`, which saves 4 GB here | 3.1 s        | 5.7 s     | 35 MB  |

Most of that is reading compressed data. All of each file is checked, but the report only draws the
parts under the words. Pictures are handled a few rows at a time, and only the distinct colors under
the words are kept for the overlay search. A layer, an interlaced PNG or a picture that Exif turns
is decoded whole, which takes more memory. So do many text colors, as "Limits" says.

With screens, each core decodes one whole picture at a time, at 4 bytes a pixel, and scales it for
all of them. These are for 200 photographs of 2560 by 1440 on screens of 390 by 640, 1024 by 768 and
1920 by 1080, under a gradient, with 67 words in all, on four cores of an Intel Xeon with AVX-512.

|                       | The report | With `--out` | Memory |
|-----------------------|------------|--------------|--------|
| JPEGs of 1 MB         | 1.0 s      | 3.5 s        | 100 MB |
| PNGs of 7 MB          | 1.6 s      | 4.5 s        | 100 MB |
