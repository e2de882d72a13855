import browser
import ./cat { Cat }
import ./face { paint_face }
import ./portrait { Portrait }
import ./scene { Finish, paint_scene, scene_pen, show }
import ./studio

const pixels = Finish.sketch.pixels

// A small picture of any cat, in the studio's pose, direction and colors.
pub view Thumbnail(cat: Cat) {
  live portrait = Portrait { ..studio.portrait, cat }

  // The key leaves out the hidden genes, since they don't change the picture.
  <canvas
    class="thumbnail"
    key={
      (
        cat.coat(),
        cat.seed,
        copy cat.markings,
        @portrait.pose,
        @portrait.facing,
        @portrait.eyes,
        @portrait.backdrop,
      )
    }
    width={pixels}
    height={pixels}
    aria-hidden="true"
    on.mount={await paint(element, @portrait)}
  ></canvas>
}

fn paint(canvas: HTMLCanvasElement, portrait: Portrait) {
  // Painting every thumbnail of a long list would hold the page up for half a minute.
  while not is_near_window(canvas) { await Window.wait_for(["scroll", "resize"]) }
  picture = await paint_scene(portrait, :sketch)
  paint_face(picture, portrait)
  show(scene_pen(canvas), picture)
}

fn is_near_window(canvas: HTMLCanvasElement) -> Bool {
  (box, height) = (canvas.get_bounding_client_rect(), F64(Window.size().1))
  box.bottom > -0.5 * height and box.top < 1.5 * height
}
