# Reviews

## 2027-01-09, at 5cf7459

One small bug, and no crash, lost data or wrong overlay.

### Bug: a word can pass at a hard stop in a `90deg` or `180deg` gradient, and fail further along it

`m.png` is 40 by 20, and every pixel of it is black at an opacity of 200.

```json
{"ratio": 4.5, "size": [390, 640],
 "backgrounds": ["linear-gradient(90deg, black 25%, white 25%)"],
 "words": [{"text": "w", "mask": "m.png", "x": 58, "y": 600, "color": "white"}]}
```

- **The right answer** is the same for every `y`, since all of this gradient's rows are alike. It's
  also the one for `to right`, which CSS defines as `90deg`. That gives exit code 1, and
  `"w" is under 4.50:1 at 20 of 800 pixels, down to 1.00:1 at (97, 600)`.
- **The program** says `every word passes (lowest 21.00:1)`, and exits with 0. With `"y": 0` the
  same word fails at 1.00:1. Column 97 is white in 552 of the rows, and black in the other 88.
- `linear-gradient(180deg, black 50%, white 50%)` at 800 by 401 does the same. With `"y": 181` the
  word passes at `"x": 0` and fails at `"x": 760`. With `to bottom` it fails at both.

I only saw it where the stop is exactly at the middle of a pixel, and so for one line of pixels.

### For the owner to decide

README.md or NOTES.md names each of these gaps. I tried them, and they can hurt a user. The worst is
first.

1. **A damaged JPEG can turn a failure into a pass.** Audit the demo with only sunset.jpg, where
   "light" fails at 1.00:1. Set the file's bytes 2048 to 2559 to zero, as a lost disk sector would.
   The report is now `every word passes (lowest 7.22:1)`, with exit code 0 and no warning. libjpeg
   says "Corrupt JPEG data: 2860 extraneous bytes". Of 37 such sectors, 7 gave a pass and only 2 an
   error. Should leftover bytes be refused, or warned of?
2. **A mask that's the wrong way round can pass white text on white, at 21:1.** I saw that with
   black letters on paper of level 254 that were said to be `"light"`, with a black box that fills
   its mask's edge, and with clear letters cut out of opaque paper, even when said to be `"dark"`.
3. **One nearly opaque pixel makes a mask's whole box count as letters.** White on black, said to be
   `"light"`, with one corner at an opacity of 254, was measured at 200 pixels in place of 60. It
   failed, and got an overlay of 53.8% that it didn't need.
4. **`--out` leaves an earlier run's fixed picture.** After a change that no overlay can fix, the
   old `-fixed.png` is still there, beside the new `-marked.png`.
5. **Colors that aren't sRGB can pass wrongly.** White on `color(display-p3 1 0 0)` passes a ratio
   of 3.9 at 3.99:1, and is 3.76:1 on a P3 screen. White on gray 118, in a PNG with only a gamma of
   2.2, passes 4.5 at 4.54:1, and is 4.49:1 by that gamma. A JPEG that names Adobe RGB only in its
   Exif data gets no warning either.
6. **Words aren't measured against each other.** Two white words in the same place on black both
   pass at 21:1.

### What else I tried

All of this was on the built program, with AVX-512. There was no browser to compare with.

- **Pictures.** 5,000 random JPEGs and PNGs, written by libjpeg and libpng, gave the same reports
  and marked pictures as those libraries' own pixels. They had odd samplings, scans, restarts,
  filters and widths. I also tried 81 files from other encoders, all eight Exif turns on a screen,
  and 3,000 damaged JPEGs. Every one that was cut short was refused.
- **Steps.** 22 odd values of `step`. All nine steps on demo/screens pass when they're pasted in as
  a layer, and fail one step lower. Every whole percentage gets the right opacity in a layer.
- **audit.json.** Odd ratios, places, positions, names, colors and gradients, misspelled fields, and
  control characters in words.
- **Files.** Links into and out of the folder, `--out` onto the inputs by eight routes, a full disk,
  and a background that's rewritten during 300 runs.
- **Size.** 2,000 screens and 50,000 backgrounds each took 4 s, and 20 gray words on 12 megapixels
  of noise took 5 s. Four turned JPEGs of 200 megapixels took 11 s and 6 GB, with screens and
  `--out`. 40,000 words on a page of 1,440 by 65,535 took 36 s with `--out`.

## 2027-01-09, again, at 688cc3c

This looked where the review above didn't. It found one small new bug, and more cases of the one
above. There was no crash, lost data or wrong overlay.

### Bug: an Exif turn that's stored in 32 bits is obeyed in one byte order, and ignored in the other

Audit the demo with only sunset.jpg and only the word "light". After the file's first two bytes,
insert `ffe10022 457869660000` and then one of these. Both say orientation 3, or upside down.

    49492a00 08000000 0100 1201 0400 01000000 03000000 00000000    (little-endian)
    4d4d002a 00000008 0001 0112 0004 00000001 00000003 00000000    (big-endian)

- **The right answer** is the same for both files, since they have the same pixels and say the same
  thing. NOTES.md says that a picture is turned as its Exif data says. But Exif asks for 16 bits
  here, so turning neither, or refusing both, would be fair too. I had no browser to see which it
  does.
- **The program** turns the first, says `every word passes (lowest 4.41:1)`, and exits with 0. It
  doesn't turn the second, where "light" fails at 1.00:1, and exits with 1. Neither gets a warning.

I made these files by hand. With the usual 16 bits, both byte orders are turned.

### The bug at a hard stop also affects diagonal gradients

Use the audit above, with a mask of one pixel, `"size": [401, 401]` and the background
`linear-gradient(to bottom right, black 50%, white 50%)`.

- **The right answer** is the same at every pixel from (0, 400) to (400, 0), since the middle of
  each is exactly at the stop.
- **The program** fails the word at 365 of those places, such as (200, 200), at 1.00:1. It passes at
  the other 36, such as (202, 198). With `45deg` at 400 by 400, it fails at (200, 200) and passes at
  (217, 217).

### For the owner to decide

The first two are named in README.md or NOTES.md, and the others aren't.

1. **Memory for text colors is taken twice over for each screen.** README.md gives "at least 128 KB"
   for each pair of a color and a ratio. 500 tiny words, each of its own color, took 135 MB on one
   screen, 1.3 GB on 10 and 5.2 GB on 40. A shared picture layer costs its size for each screen too:
   one of 1920 by 1080 took 2.5 GB on 300.
2. **Two rules can turn a narrow failure into a pass.** White on the 16-bit gray 0x59ff passes a
   ratio of 7 at 7.00:1, and is 6.93:1 by all 16 bits. White on gray 118, with a profile that's 0.9
   of a level lighter than sRGB, passes 4.5 at 4.54:1, and is 4.48:1 by that profile.
3. **A picture whose whole name is a CSS color is never read.** With a black PNG called `snow`, black
   text on `"snow"` passes at 20.30:1. On `"./snow"` it fails. Should that be refused as unclear?
4. **One picture that's listed at two positions has one name in the report.** So "set by … on
   sunset.jpg" doesn't say which position it means.
5. **Some kinds of mask are 7 to 10 times slower to read.** 100 page-sized masks of 1,440 by 8,000
   took 1.2 s as 8-bit RGBA, 8 s as 1-bit gray, 10 s as gray with alpha, and 13 s as 16-bit RGBA.

### What else I tried

- **AVX2.** A build with `--no-avx512` passes test/model.py and test/every_color.py, and was used
  for about half of the runs on pictures and gradients below.
- **Large pictures with few words.** 2,000 JPEGs of up to 2,600 by 1,500, with flat, striped and
  noisy parts and random progressive scans, gave the same reports as libjpeg's pixels. Those pixels
  were read from PNGs with every zlib strategy, frequent flushes and empty chunks. 12,000 damaged
  JPEGs got the same answer whether they were decoded whole or only under the words.
- **CSS.** 4,000 colors from `rgb` to `oklch`, and 1,257 opacities, matched my own arithmetic. Every
  percentage that the report can print converts back to its opacity. 400 translucent gradients, with
  unsorted, missing and double stops, were within 1.3 levels of the exact blend.
- **Running it.** Four runs at once into one `--out` folder gave the same files as one run, and so
  did a single core. A run that's interrupted or killed leaves the old pictures whole, and nothing
  else. I also tried odd names of files and folders, options in any order, a closed standard output,
  and audit.json with a byte order mark, in UTF-16 and deeply nested.
- **Speed.** Faint or gray text at ratios near 1, over 3 megapixels of noise on three screens with
  `"step": 1`, took under 3 s. So did a gradient of 40,000 stops at 3840 by 2160, with `--out`.
