// Draws a background with its layers, a row at a time.
import io
import ./area { Area }
import ./jpeg { Jpeg }
import ./lanes { Group }
import ./paint { Paint }
import ./picture { Side, Unreadable }
import ./png { Png }
import ./scene { Scene }

pub type Background = paint(Paint) | jpeg(Jpeg) | png(Png, Source)

// A large PNG stays on the disk, and is read in pieces.
pub type Source = bytes(List<u8>) | large_png(io.File)

fn Source.read(self, at: Size, edit into: [u8]) -> Size {
  match self {
    :bytes(file) => png.read_from(file, at, edit into)
    :large_png(file) => file.read_at(at, edit into) catch e {
      fail Unreadable { why: "{e.unquoted()}" }
    }
  }
}

pub table Problem  | message: Str {
  no_size          | "a color or a gradient needs the audit's \"size\""
  wrong_size       | "it isn't the audit's \"size\", and pictures aren't scaled"
  wrong_layer_size | "a layer is a picture of another size, and pictures aren't scaled"
  translucent      | "it isn't opaque, so list it in \"layers\", over what shows through it"
}

pub fn Background.open(take source: Source) -> Background {
  match take source {
    :bytes(file) if file.starts_with(jpeg.signature) => :jpeg(Jpeg.open(file))
    :bytes(file) if not file.starts_with(png.signature) => fail Unreadable {
      why: "it isn't a PNG or a JPEG",
    }
    other => Background.open_png(other)
  }
}

pub fn Background.open_png(take source: Source) -> Background {
  opened = Png.open((at, edit into) => source.read(at, edit into))
  :png(opened, source)
}

// Decodes all of it, for use as a layer or to be scaled for screens.
pub fn Background.into_paint(take self) -> Paint {
  match take self {
    :paint(paint) => paint
    :jpeg(photo) => :picture(photo.picture())
    :png(opened, source) => :picture(opened.picture((at, edit into) => source.read(at, edit into)))
  }
}

// Pictures are never scaled, so the background and the layers have to agree with the audit's size.
pub fn Background.size(self, layers: [Paint], wanted: (Side, Side)?) -> (Side, Side) {
  own: (Side, Side)? = match self {
    :paint(paint) => paint.size()
    :jpeg(photo) => photo.turn.size(photo.size())
    :png(opened, _) => opened.turn.size(opened.size())
  }

  size = wanted else own else fail Problem.no_size
  fits = (own else size) == size
  if fits and layers.all(layer => (layer.size() else size) == size) { return size }

  // Damage is reported first.
  _ = @each_row(size.0, size.1, Area.nothing(), (_, edit _) => {})
  fail if fits { Problem.wrong_layer_size } else { Problem.wrong_size }
}

// Passes `visit` each row that's in the scene's area, from the top, with the layers over it.
pub fn Background.draw<E>(self, scene: Scene, visit: fn(Int, [Group]) fails E) {
  is_opaque = @each_row(scene.width, scene.height, scene.area, (y, edit row) => {
    scene.cover(y, edit row)
    visit(y, row)
  })

  if not is_opaque { fail Problem.translucent }
}

// Fails if the background can't be drawn.
pub fn Background.check(self, width: Side, height: Side) {
  @draw(Scene.of([], width, height, Area.nothing()), (_, _) => {})
}

// Returns whether the whole background is opaque.
fn Background.each_row<E>(
  self,
  width: Side,
  height: Side,
  area: Area,
  visit: fn(Int, edit [Group]) fails E,
) -> Bool {
  match self {
    :paint(paint) => paint.each_row(width, height, area, visit)
    :jpeg(photo) if photo.turn.is_upright() => {
      photo.each_row(area, visit)
      true
    }
    :jpeg(photo) => Paint.picture(photo.picture()).each_row(width, height, area, visit)
    :png(opened, source) if opened.is_in_rows() =>
      opened.each_row(area, (at, edit into) => source.read(at, edit into), visit)
    :png(opened, source) => {
      whole = opened.picture((at, edit into) => source.read(at, edit into))
      Paint.picture(whole).each_row(width, height, area, visit)
    }
  }
}
