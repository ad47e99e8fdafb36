Small pictures for the decoders' tests. Those in png/ were written by libpng. Each name ends with
the CRC-32 of the picture's RGBA bytes, as that library decodes it.
