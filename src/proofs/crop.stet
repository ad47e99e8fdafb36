// Why adding up just the pixels in reach gives the whole average, and why no sum overflows.
part of crop

// How much of the screen's pixel `n` is made of the picture's pixels before `end`.
spec fn Axis.share_before(self, n: Int, end: Int) -> Int {
  max(min(end * @scaled - (@cut + n) * @length, @length), 0)
}

proof fn shares_add_up(axis: Axis, n: Int, i: Int) {
  claim axis.share_before(n, i + 1) == axis.share_before(n, i) + axis.share(n, i)
}

proof fn column_is_bounded(crop: Crop, i: Int, y: Int, k: Int, rows: Int) {
  claim 0 <= crop.column_total(i, y, k, rows) <= 255 * crop.down.share_before(y, rows)

  if rows > 0 { column_is_bounded(crop, i, y, k, rows - 1) }
}

proof fn all_columns_are_bounded(crop: Crop, y: Int, rows: Int) {
  claim every i: Int {
    every k in 0..4 {
      0 <= crop.column_total(i, y, k, rows) <= 255 * crop.down.share_before(y, rows)
    }
  }
}

proof fn total_is_bounded(crop: Crop, x: Int, y: Int, k: Int, columns: Int) {
  claim 0
    <= crop.total(x, y, k, columns)
    <= 255 * crop.down.length * crop.across.share_before(x, columns)

  if columns > 0 {
    total_is_bounded(crop, x, y, k, columns - 1)
    column_is_bounded(crop, columns - 1, y, k, crop.down.length)
    shares_add_up(crop.across, x, columns - 1)
  }
}

proof fn totals_are_bounded(crop: Crop, x: Int, y: Int, columns: Int) {
  claim every k in 0..4 {
    0 <= crop.total(x, y, k, columns) <= 255 * crop.photo.picture.pixels.size
      and if crop.across.share_before(x, columns) == 0 { crop.total(x, y, k, columns) == 0 }
  } by {
    total_is_bounded(crop, x, y, k, columns)
  }
}

proof fn later_rows_add_nothing(crop: Crop, i: Int, y: Int, k: Int, end: Int, rows: Int) {
  require crop.down.share_before(y, end) == crop.down.length, 0 <= end <= rows
  claim crop.column_total(i, y, k, rows) == crop.column_total(i, y, k, end)

  if rows > end { later_rows_add_nothing(crop, i, y, k, end, rows - 1) }
}

proof fn later_columns_add_nothing(crop: Crop, x: Int, y: Int, k: Int, end: Int, columns: Int) {
  require crop.across.share_before(x, end) == crop.across.length, 0 <= end <= columns
  claim crop.total(x, y, k, columns) == crop.total(x, y, k, end)

  if columns > end { later_columns_add_nothing(crop, x, y, k, end, columns - 1) }
}

proof fn halves_go_up(total: Int, area: Int) {
  require total >= 0, area > 0
  claim (total + area / 2) / area == (2 * total + area) / (2 * area)
}
