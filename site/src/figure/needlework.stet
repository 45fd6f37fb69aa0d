// The pins in the cloth, and the marks that show where something went amiss.
import ../rules/outcome { Blunder }
import ../rules/sewing { Held }
import ../rules/puppet { Layer }
import ../rules/seams { Pin }

pub view Pins(pins: [Pin], scene: [Layer], missed: [Pin] = []) {
  for index, pin in pins key index {
    <g
      class="pin"
      class.missed={missed.has(pin)}
      transform="translate({pin.place_in(scene).svg()})"
    >
      <path d="M 0,0 L 12,-13"/>
      <circle r="5"/>
    </g>
  }
}

// A burst at each stitch that spoiled the work.
pub view Blunders(blunders: [Blunder]) {
  for index, blunder in blunders key index {
    <path
      class="blunder"
      transform="translate({blunder.at.point().svg()})"
      d="M 0,-26 L 6,-13 19,-19 13,-6 26,0 13,6 19,19 6,13 0,26 -6,13 -19,19 -13,6 -26,0 -13,-6 -19,-19 -6,-13 Z"
    />
  }
}

pub view HeldStitches(held: [Held]) {
  for skipped in held key skipped.tick {
    <circle class="held" cx={skipped.at.x} cy={skipped.at.y} r="4"/>
  }
}
