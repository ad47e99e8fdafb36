// Why a word's letter pixels go down the picture, and are all in the area.
part of letters

proof fn places_follow_runs(runs: [mask.Run], area: Area, width: Int) {
  require mask.go_down(runs), every run in runs { area.surrounds(run, width) }
  require every place in places_of(runs) { 0 <= place.x < width and 0 <= place.y }
  claim go_down(places_of(runs)) and every place in places_of(runs) {
    area.has(place.x, place.y) and place.y <= runs[runs.size - 1].y
  }

  if runs.size > 0 { places_follow_runs(runs[..runs.size - 1], area, width) }
}
