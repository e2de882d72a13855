import browser
import ./cat { Cat }
import ./face { paint_face }
import ./portrait { Portrait }
import ./scene { paint_scene, scene_pen, show }
import ./studio

const pixels = 300
const hair_spacing = 8.0

// A small picture of any cat, in the studio's pose and colors.
pub view Thumbnail(cat: Cat) {
  live portrait = Portrait { ..studio.portrait, cat }

  <canvas
    class="thumbnail"
    key={@portrait}
    width={pixels}
    height={pixels}
    aria-hidden="true"
    on.mount={await paint(element, @portrait)}
  ></canvas>
}

fn paint(canvas: HTMLCanvasElement, portrait: Portrait) {
  picture = await paint_scene(portrait, pixels, hair_spacing)
  paint_face(picture, portrait)
  show(scene_pen(canvas), picture)
}
