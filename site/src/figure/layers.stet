// Draws layers in SVG.
import ../art/drawings { Drawing }
import ../art/marks { Mark }
import ../rules/puppet { Layer }

pub view Layers(layers: [Layer]) {
  for index, layer in layers key index {
    <g data-thing={layer.thing.name} transform={layer.frame.svg()}>
      <Cutout drawing={layer.drawing}/>
    </g>
  }
}

pub view Cutout(drawing: Drawing) {
  <Marks marks={drawing.marks}/>
}

pub view Marks(marks: [Mark]) {
  for index, mark in marks key index {
    match mark.style {
      :area => <path class="outlined" d={mark.path} fill={mark.ink.paint}/>
      :wash => <path d={mark.path} fill={mark.ink.paint}/>
      :line => <path class="detail" d={mark.path} stroke={mark.ink.paint}/>
      :rod(width) => {
        <path class="outlined" d={mark.path} stroke-width={width + 1.6}/>
        <path d={mark.path} stroke={mark.ink.paint} stroke-width={width - 1.6}/>
      }
    }
  }
}
