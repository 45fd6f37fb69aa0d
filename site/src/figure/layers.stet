// Draws layers in SVG.
import ../art/drawings { Drawing }
import ../art/marks { Ink, Mark }
import ../rules/puppet { Layer }
import ../rules/things { Thing }

// `dashes` has the stitches on each layer, which move with it. The `pale` things need a PaleInk.
pub view Layers(layers: [Layer], dashes: Map<Int, Text> = Map(), pale: [Thing] = []) {
  for index, layer in layers key index {
    <g
      data-thing={layer.thing.name}
      class.pale={pale.has(layer.thing)}
      transform={layer.frame.svg()}
    >
      <Cutout drawing={layer.drawing}/>
      if dashes.get(index) is some(path) {
        <path class="stitch-edge" d={path}/>
        <path class="stitch" d={path}/>
      }
    </g>
  }
}

// The filter for the class `pale`, which mixes this share of the paper's color into the ink.
// Opacity won't do, since the scenery would show through people.
pub view PaleInk(paleness: F64) {
  <filter id="pale-ink" color-interpolation-filters="sRGB">
    <feFlood flood-color={Ink.paper.paint} flood-opacity={paleness}/>
    <feComposite in2="SourceGraphic" operator="atop"/>
  </filter>
}

pub view Cutout(drawing: Drawing) {
  <Marks marks={drawing.marks}/>
}

pub view Marks(marks: [Mark]) {
  for index, mark in marks key index {
    match mark.style {
      :area => <path class="outlined" d={mark.path} fill={mark.ink.paint}/>
      :wash => <path d={mark.path} fill={mark.ink.paint}/>
      :line => <path class="detail" d={mark.path} stroke={mark.ink.paint}/>
      :rod(width) => {
        <path class="outlined" d={mark.path} stroke-width={width + 1.6}/>
        <path d={mark.path} stroke={mark.ink.paint} stroke-width={width - 1.6}/>
      }
    }
  }
}

// The needle goes through everything, so what's behind the trousers shows faintly.
pub view HiddenParts(scene: [Layer]) {
  live behind = scene[..scene.find_where(layer => layer.thing.is_worn()) else 0].list()

  <clipPath id="trousers">
    for index, layer in scene key index {
      if layer.thing.is_trousers() {
        <path d={layer.drawing.marks[0].path} transform={layer.frame.svg()}/>
      }
    }
  </clipPath>
  <g class="hidden-parts" clip-path="url(#trousers)"><Layers layers={@behind}/></g>
}
