// Paints a cat on its cushion. The face is left for last, so that it can blink.
import browser
import ./face { paint_oval }
import ./fur { Pen, paint_layer }
import ./portrait { Backdrop, Portrait }
import ./pose { scene_size }

// A new, clear canvas that isn't on the page, which is drawn on in the scene's units.
pub fn new_sheet(pixels: Int) -> Pen {
  canvas = document.create_element("canvas")
  canvas.width = pixels
  canvas.height = pixels
  scene_pen(canvas)
}

pub fn scene_pen(canvas: HTMLCanvasElement) -> Pen {
  pen = canvas.get_context("2d") else panic("this browser can't draw on a canvas")
  scale = F64(canvas.width) / scene_size
  pen.set_transform(scale, 0, 0, scale, 0, 0)
  pen
}

pub fn show(pen: Pen, picture: Pen) { pen.draw_image(picture.canvas, 0, 0, scene_size, scene_size) }

// A fine picture has tens of thousands of hairs, so it pauses for the page before each body part.
// Sketches don't, so that a row of them appears one by one and not all at the end.
pub table Finish | pixels: Int | hair_spacing: F64 | pauses: Bool {
  sketch         | 300         | 8                 | false
  fine           | 1200        | 4                 | true
}

pub fn paint_scene(portrait: Portrait, finish: Finish) -> Pen {
  (pixels, spacing) = (finish.pixels, finish.hair_spacing)

  // The control that was pressed gets to move first.
  await sleep(20ms)
  fur = new_sheet(pixels)
  for layer in portrait.pose.dress(portrait.cat, spacing) {
    if finish.pauses { await sleep(1ms) }
    paint_layer(fur, layer, portrait.cat.coat().length, spacing)
  }

  pen = new_sheet(pixels)
  paint_backdrop(pen, portrait.backdrop)
  paint_cushion(pen, portrait.backdrop, portrait.pose.ground)
  pen.save()
  pen.shadow_color = "rgb(15 8 12 / 0.45)"
  pen.shadow_blur = 0.025 * F64(pixels)
  pen.shadow_offset_y = 0.008 * F64(pixels)
  pen.draw_image(fur.canvas, 0, 0, scene_size, scene_size)
  pen.restore()
  if portrait.pose == :sleeping { paint_snores(pen) }
  pen
}

fn paint_backdrop(pen: Pen, backdrop: Backdrop) {
  light = pen.create_radial_gradient(440, 420, 60, 500, 500, 760)
  light.add_color_stop(0, backdrop.glow)
  light.add_color_stop(1, backdrop.shade)
  pen.fill_style = light
  pen.fill_rect(0, 0, scene_size, scene_size)

  // The wallpaper is a faint pattern of paw prints.
  ink = "rgb(255 255 255 / 0.06)"
  for row in 0..10 {
    for column in 0..=8 {
      (x, y) = (125.0 * F64(column) + 62.5 * F64(row % 2), 100.0 * F64(row) + 55.0)
      paint_oval(pen, x, y, 10, 8, ink)
      for (right, up) in [(-13.0, 9.0), (-5.0, 16.0), (5.0, 16.0), (13.0, 9.0)] {
        paint_oval(pen, x + right, y - up, 4, 5, ink)
      }
    }
  }
}

fn paint_cushion(pen: Pen, backdrop: Backdrop, ground: F64) {
  paint_oval(pen, 505, ground + 36.0, 452, 78, "rgb(10 8 14 / 0.22)")
  paint_oval(pen, 505, ground + 20.0, 430, 84, backdrop.cushion)
  paint_oval(pen, 505, ground + 20.0, 430, 84, "rgb(10 8 14 / 0.35)")
  paint_oval(pen, 505, ground + 3.0, 436, 74, "#d9b56a")
  paint_oval(pen, 505, ground - 4.0, 432, 76, backdrop.cushion)
  for ring in 0..12 {
    paint_oval(
      pen,
      520,
      ground - 4.0,
      390.0 - 14.0 * F64(ring),
      64.0 - 2.5 * F64(ring),
      "rgb(10 8 14 / 0.03)",
    )
  }
}

fn paint_snores(pen: Pen) {
  pen.fill_style = "rgb(255 250 238 / 0.6)"
  for (x, y, size) in [(226, 360, 44), (264, 300, 60), (322, 230, 80)] {
    pen.font = "italic {size}px Georgia, serif"
    pen.fill_text("z", x, y)
  }
}
