// The pins in the cloth.
import ../rules/puppet { Layer }
import ../rules/seams { Pin }

pub view Pins(pins: [Pin], scene: [Layer]) {
  for index, pin in pins key index {
    <g class="pin" transform="translate({pin.place_in(scene).svg()})">
      <path d="M 0,0 L 12,-13"/>
      <circle r="5"/>
    </g>
  }
}
