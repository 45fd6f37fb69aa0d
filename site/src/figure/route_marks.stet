// The route, as it's chalked on the figure.
import ../art/geometry { Point }
import ../rules/drafting { splits_of, stop_radius }
import ../rules/route { Stop }
import ./tags { tag_offsets, tag_size }

pub view RouteLine(stops: [Stop]) {
  live points = stops.map(it => it.at.point().svg()).join(" ")

  <polyline class="route-edge" points={@points}/>
  <polyline class="route" points={@points}/>
}

pub view Handles(stops: [Stop], selected: Int?) {
  live offsets = tag_offsets(stops)

  for split in splits_of(stops) key split.index {
    <g class="midpoint" transform="translate({split.at.svg()})">
      <rect x="-5.5" y="-5.5" width="11" height="11"/>
      <path d="M -3,0 L 3,0 M 0,-3 L 0,3"/>
    </g>
  }
  for index, marked in stops key index {
    <g
      class="stop"
      class.selected={selected == index}
      transform="translate({marked.at.point().svg()})"
    >
      if @offsets[index] is some(middle) {
        corner = middle - tag_size / 2.0
        <rect x={corner.x} y={corner.y} width={tag_size.x} height={tag_size.y}/>
        <text x={middle.x} y={middle.y + 5.5}>"{marked.pause} s"</text>
      }
      <circle r={stop_radius}/>
      <text y="5">"{index + 1}"</text>
    </g>
  }
}

// Where the needle will be at the moment that's shown.
pub view Sight(at: Point) {
  <g class="sight" transform="translate({at.svg()})">
    <circle r="17"/>
    <path d="M -25,0 L -12,0 M 12,0 L 25,0 M 0,-25 L 0,-12 M 0,12 L 0,25"/>
  </g>
}

pub view Aim(from: Point?, at: Point) {
  <g class="aim">
    if from is some(start) { <path d="M {start.svg()} L {at.svg()}"/> }
    <circle cx={at.x} cy={at.y} r="10"/>
  </g>
}
