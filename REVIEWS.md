# Reviews

## 2027-01-09, at 5cf7459

One small bug, and no crash, lost data or wrong overlay.

### Bug: a word can pass at a hard stop in a `90deg` or `180deg` gradient, and fail further along it

`m.png` is 40 by 20, and every pixel of it is black at an opacity of 200.

```json
{"ratio": 4.5, "size": [390, 640],
 "backgrounds": ["linear-gradient(90deg, black 25%, white 25%)"],
 "words": [{"text": "w", "mask": "m.png", "x": 58, "y": 600, "color": "white"}]}
```

- **The right answer** is the same for every `y`, since all of this gradient's rows are alike. It's
  also the one for `to right`, which CSS defines as `90deg`. That gives exit code 1, and
  `"w" is under 4.50:1 at 20 of 800 pixels, down to 1.00:1 at (97, 600)`.
- **The program** says `every word passes (lowest 21.00:1)`, and exits with 0. With `"y": 0` the
  same word fails at 1.00:1. Column 97 is white in 552 of the rows, and black in the other 88.
- `linear-gradient(180deg, black 50%, white 50%)` at 800 by 401 does the same. With `"y": 181` the
  word passes at `"x": 0` and fails at `"x": 760`. With `to bottom` it fails at both.

I only saw it where the stop is exactly at the middle of a pixel, and so for one line of pixels.

### For the owner to decide

README.md or NOTES.md names each of these gaps. I tried them, and they can hurt a user. The worst is
first.

1. **A damaged JPEG can turn a failure into a pass.** Audit the demo with only sunset.jpg, where
   "light" fails at 1.00:1. Set the file's bytes 2048 to 2559 to zero, as a lost disk sector would.
   The report is now `every word passes (lowest 7.22:1)`, with exit code 0 and no warning. libjpeg
   says "Corrupt JPEG data: 2860 extraneous bytes". Of 37 such sectors, 7 gave a pass and only 2 an
   error. Should leftover bytes be refused, or warned of?
2. **A mask that's the wrong way round can pass white text on white, at 21:1.** I saw that with
   black letters on paper of level 254 that were said to be `"light"`, with a black box that fills
   its mask's edge, and with clear letters cut out of opaque paper, even when said to be `"dark"`.
3. **One nearly opaque pixel makes a mask's whole box count as letters.** White on black, said to be
   `"light"`, with one corner at an opacity of 254, was measured at 200 pixels in place of 60. It
   failed, and got an overlay of 53.8% that it didn't need.
4. **`--out` leaves an earlier run's fixed picture.** After a change that no overlay can fix, the
   old `-fixed.png` is still there, beside the new `-marked.png`.
5. **Colors that aren't sRGB can pass wrongly.** White on `color(display-p3 1 0 0)` passes a ratio
   of 3.9 at 3.99:1, and is 3.76:1 on a P3 screen. White on gray 118, in a PNG with only a gamma of
   2.2, passes 4.5 at 4.54:1, and is 4.49:1 by that gamma. A JPEG that names Adobe RGB only in its
   Exif data gets no warning either.
6. **Words aren't measured against each other.** Two white words in the same place on black both
   pass at 21:1.

### What else I tried

All of this was on the built program, with AVX-512. There was no browser to compare with.

- **Pictures.** 5,000 random JPEGs and PNGs, written by libjpeg and libpng, gave the same reports
  and marked pictures as those libraries' own pixels. They had odd samplings, scans, restarts,
  filters and widths. I also tried 81 files from other encoders, all eight Exif turns on a screen,
  and 3,000 damaged JPEGs. Every one that was cut short was refused.
- **Steps.** 22 odd values of `step`. All nine steps on demo/screens pass when they're pasted in as
  a layer, and fail one step lower. Every whole percentage gets the right opacity in a layer.
- **audit.json.** Odd ratios, places, positions, names, colors and gradients, misspelled fields, and
  control characters in words.
- **Files.** Links into and out of the folder, `--out` onto the inputs by eight routes, a full disk,
  and a background that's rewritten during 300 runs.
- **Size.** 2,000 screens and 50,000 backgrounds each took 4 s, and 20 gray words on 12 megapixels
  of noise took 5 s. Four turned JPEGs of 200 megapixels took 11 s and 6 GB, with screens and
  `--out`. 40,000 words on a page of 1,440 by 65,535 took 36 s with `--out`.
