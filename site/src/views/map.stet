// A map of the cameras, with the ranges of some cats on it.
import ../desk
import ../home_range { HomeRange }
import ../journey { distance_label }
import ../projection { Projection, height, width }
import ../sample
import ../survey { Sighting }
import ./peninsula { Peninsula }

// This is how many colors the style sheet has for `data-color`.
pub const color_count = 16

// Any more names than this would cover each other.
const most_names = 30

live cameras = desk.corrected_survey.cameras()
pub live projection = Projection.fitting(@cameras)
live is_sample = desk.sheet_survey == sample.survey()

// `children` are drawn over the land and under the cameras. The cameras of the `featured` sightings
// are named even if the rest can't be.
pub view SurveyMap(label: Str, featured: List<Sighting> = [], children: view()) {
  <svg class="map" viewBox="0 0 {width} {height}" role="img" aria-label={label}>
    if @is_sample { <Peninsula projection={@projection}/> }
    children()
    for camera in @cameras key camera.name {
      (x, y) = @projection.place(camera)
      <g class="camera" transform="translate({x} {y})">
        <circle r="4"><title>{camera.name}</title></circle>
        if @cameras.size <= most_names or featured.any(it => it.camera.name == camera.name) {
          <text y="27">{camera.name}</text>
        }
      </g>
    }
    <ScaleBar/>
  </svg>
}

view ScaleBar() {
  meters = @projection.bar_meters()

  <g class="scale" transform="translate(66 32)">
    <path d="M0 -6V0H{(meters * @projection.scale).round()}V-6"/>
    <text x="6" y="-8">{distance_label(meters)}</text>
  </g>
  <text class="north" x="16" y="30">"↑ N"</text>
}

// It takes its color from `--range`. The thick, round stroke shows even a range that has no area.
pub view RangeShape(range: HomeRange, ...g) {
  outline = @projection.outline(range.corners)

  <g class="range" ...>
    <path class="area" d={outline}/>
    <path class="edge" d={outline}/>
  </g>
}
