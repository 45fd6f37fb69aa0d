import ./figure/layers { Layers }
import ./figure/weaves { Weaves }
import ./rules/pose { Pose }
import ./rules/puppet { Outfit, layers_of }

view Page() {
  <main>
    <h1>"Trousers While You Wait"</h1>
    <svg class="picture" viewBox="-510 -350 1000 600" role="img" aria-label="The customer">
      <Weaves trousers={:pinstripe} shirt={:orange_check}/>
      <Layers
        layers={layers_of(Outfit { face: :moustached_face, hat: :trilby }, Pose {}, _ => 0.0)}
      />
    </svg>
  </main>
}
