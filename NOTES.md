# Notes

## Open questions
- The brief doesn't say how contrast is defined. This uses WCAG 2's formula, on sRGB.
- It doesn't say whether a letter's soft edge counts. Here every pixel that a letter touches is
  measured, with the text's full color.
- "Dark or light" is taken to mean black or white, in the 255 steps of an 8-bit opacity.
- Should pictures in other color spaces, such as a phone's Display P3, be converted? Today they're
  refused, since reading them as sRGB could pass a word that fails on the screen.

## Rules that must always hold
1. A ratio is never rounded up into a pass.
2. A word fails if even one of its pixels fails, on any background, and otherwise it passes. The
   vector code finds the same failures as the plain version.
3. A proposed overlay makes every word pass on every background, when the final whole-number pixels
   are measured again.
4. Every fainter overlay of that color fails. If none is proposed, no opacity of it works.
5. What can't be measured never passes. A damaged picture, an empty mask or a letter that's off the
   picture is an error.
