# legible

Measures the contrast of text against photographs and gradients at every letter pixel. It reports
the words that fail, marks them in pictures, and finds the faintest black or white overlay that
makes every word pass on every background.

    $ stet build -o tmp/legible
    $ tmp/legible demo --out tmp/marked
    sunset.jpg: 1 of 6 words fails
      "light" is under 3.00:1 at 1,310 of 4,304 pixels, down to 1.00:1 at (603, 151)
    snow.jpg: 3 of 6 words fail
      "Chase" is under 3.00:1 at 206 of 4,502 pixels, down to 1.95:1 at (193, 170)
      "Guided" is under 4.50:1 at 500 of 614 pixels, down to 2.14:1 at (106, 224)
      "mountain" is under 4.50:1 at 582 of 709 pixels, down to 1.79:1 at (240, 229)
    linear-gradient(120deg, #123, #367): every word passes (lowest 8.57:1)

    Faintest dark overlay:  #0000006a, opacity 106/255 (41.6%)
    Faintest light overlay: none works
    Proposed: put #0000006a under the text. Measured again, every word passes (lowest 3.01:1).

    Saved 1-sunset-marked.png
    Saved 1-sunset-fixed.png
    Saved 2-snow-marked.png
    Saved 2-snow-fixed.png
    Saved 3-linear-gradient-120deg-123-fixed.png

`--out` is optional. A marked picture has each failing word boxed, and its failing pixels in
magenta. A fixed picture shows the proposal. The exit code is 0 if every word passes, 1 if any
fails, 2 for bad input, and 3 if output couldn't be written.

## Describing an audit

The folder holds the pictures and an `audit.json` like this one. demo/ has a longer one.

```json
{
  "ratio": 4.5,
  "size": [800, 400],
  "backgrounds": ["sunset.jpg", "linear-gradient(120deg, #123, #367)"],
  "layers": ["rgb(0 0 0 / 10%)"],
  "words": [
    {"text": "Chase", "mask": "masks/chase.png", "x": 70, "y": 112, "color": "white", "ratio": 3},
    {"text": "walks", "mask": "masks/walks.png", "x": 270, "y": 212, "color": "#ffffffe6"}
  ]
}
```

- `ratio` is the WCAG 2 contrast to require, from 1 to 21 with up to two places. A word can have
  its own.
- Each of the `backgrounds` is a PNG or JPEG in sRGB, a CSS color, or a CSS `linear-gradient` with
  an angle in `deg` or a side or corner, and stops in percent. It has to be opaque.
- `layers` are optional, are written in the same ways, and may be translucent. They go over every
  background, from the bottom up. A proposed overlay goes over them, and under the text.
- `size` is only needed if a background is a color or a gradient. Pictures are never scaled, so
  supply them at the size they're shown.
- A word's `mask` is a PNG of it, white on black or any color on transparent, with its top left
  corner at `x` and `y` (0 if left out). Every pixel that it touches, however faintly, is measured
  with the word's full `color`, which may be translucent.

## What's proved, and what's tested

Proved, for any pixels under the words:
- Blending gives the nearest whole number in each channel.
- The vector code finds the same number of failing pixels, and the same lowest ratio, as measuring
  them one at a time. An audit passes exactly when every pixel does.
- The dark or light overlay that's found makes every word pass on every background, on the final
  whole-number pixels, and every fainter one of that color fails. If none is found, none works.
- A ratio is never rounded up, given that the brightness tables are WCAG's values rounded down.

Only tested:
- Those tables, against 40-digit decimals. The built program also counts the failures among all
  16,777,216 colors exactly, for five words.
- Getting the pixels: reading PNG and JPEG, which matches libpng and libjpeg-turbo bit for bit on
  the samples, and masks, gradients and the order of layers.
- The report and the pictures. The failures, overlays and marks of 120 random audits are compared
  with a separate model in Python.

A browser may round a blend or dither a gradient a level differently, so leave a step or two of
margin if that matters to you.

## Speed

On a 4-core Xeon, measuring takes about 2 ns a pixel on one core with AVX-512, and 4 ns with AVX2,
against 28 ns for the plain rule. A whole audit of a 24-megapixel JPEG with 4.5 million letter
pixels takes 0.3 s, or 1 s with `--out`. A hundred of them take 7 s and 2.5 GB.
