// The SVG patterns that the inks for cloth refer to.
import ../art/fabrics { Fabric, tile_size }
import ../art/marks { Ink }

pub view Weaves(trousers: Fabric, shirt: Fabric) {
  <defs>
    <Weave id="cloth" fabric={trousers}/>
    <Weave id="shaded-cloth" fabric={trousers} is_shaded={true}/>
    <Weave id="shirting" fabric={shirt}/>
    <Weave id="trimming" fabric={:orange_check}/>
    // The chair is in whichever color the trousers aren't.
    <linearGradient id="chair-paint">
      <stop stop-color={if trousers.ground == :teal { Ink.orange.paint } else { Ink.teal.paint }}/>
    </linearGradient>
  </defs>
}

view Weave(id: HtmlName, fabric: Fabric, is_shaded: Bool = false) {
  <pattern id={id} width={tile_size} height={tile_size} patternUnits="userSpaceOnUse">
    <rect x="-1" y="-1" width={tile_size + 2} height={tile_size + 2} fill={fabric.ground.paint}/>
    <path
      d={fabric.motif}
      fill="none"
      stroke={fabric.thread.paint}
      stroke-width="1.3"
      opacity="0.7"
    />
    if is_shaded {
      <rect class="shade" width={tile_size} height={tile_size}/>
    }
  </pattern>
}
