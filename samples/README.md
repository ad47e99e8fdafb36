Small pictures for the decoders' tests, written by libpng and libjpeg-turbo. Each name ends with the
CRC-32 of the picture's RGBA bytes, as that library decodes it.

The streams in zlib/ were written by zlib, with several of its strategies. The color profiles were
written by Little CMS.
