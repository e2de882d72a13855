// Paints a cat on its cushion. The face is left for last, so that it can blink.
import browser
import ./face { paint_oval }
import ./facing { Facing }
import ./fur { Pen, aim, paint_layer }
import ./geometry { Point }
import ./pelt { grow }
import ./portrait { Backdrop, Portrait }
import ./pose { scene_size }
import ./verdict { as_shown }

// A new, clear canvas that isn't on the page, which is drawn on in the scene's units.
pub fn new_sheet(pixels: Int) -> Pen {
  canvas = document.create_element("canvas")
  canvas.width = pixels
  canvas.height = pixels
  scene_pen(canvas)
}

pub fn scene_pen(canvas: HTMLCanvasElement) -> Pen {
  pen = canvas.get_context("2d") else panic("this browser can't draw on a canvas")
  scale = F64(canvas.width) / scene_size
  pen.set_transform(scale, 0, 0, scale, 0, 0)
  pen
}

pub fn show(pen: Pen, picture: Pen) { pen.draw_image(picture.canvas, 0, 0, scene_size, scene_size) }

// A fine picture has tens of thousands of hairs, so it pauses for the page before each body part.
// Sketches don't, so that a row of them appears one by one and not all at the end.
pub table Finish | pixels: Int | hair_spacing: F64 | pauses: Bool {
  sketch         | 300         | 8                 | false
  fine           | 1200        | 4                 | true
}

pub fn paint_scene(portrait: Portrait, finish: Finish) -> Pen {
  // The painter only gets this cat's hairs, with the markings that show, in this pose and direction
  // and at this coat's length.
  claim before paint_layer(_, layer, length, _) {
    length == portrait.cat.coat().length
      and identical(layer.shape, portrait.pose.shape(layer.part))
      and identical(
        layer.hairs,
        grow(
          as_shown(portrait.cat, portrait.facing),
          layer.part,
          finish.hair_spacing,
          portrait.facing,
        ),
      )
  }

  claim before aim(_, facing) { facing == portrait.facing }

  (pixels, spacing, facing) = (finish.pixels, finish.hair_spacing, portrait.facing)

  // The control that was pressed gets to move first.
  await sleep(20ms)
  fur = new_sheet(pixels)
  for layer in portrait.pose.dress(as_shown(portrait.cat, facing), spacing, facing) {
    if finish.pauses { await sleep(1ms) }
    paint_layer(fur, layer, portrait.cat.coat().length, spacing)
  }

  pen = new_sheet(pixels)
  paint_backdrop(pen, portrait.backdrop)
  paint_floor(pen, portrait.backdrop, portrait.pose.ground - 130.0)
  paint_cushion(pen, portrait.backdrop, portrait.pose.ground)
  pen.save()
  pen.shadow_color = "rgb(15 8 12 / 0.45)"
  pen.shadow_blur = 0.025 * F64(pixels)
  pen.shadow_offset_y = 0.008 * F64(pixels)
  aim(pen, facing)
  pen.draw_image(fur.canvas, 0, 0, scene_size, scene_size)
  pen.restore()
  if portrait.pose == :sleeping { paint_snores(pen, facing) }
  pen
}

fn paint_backdrop(pen: Pen, backdrop: Backdrop) {
  light = pen.create_radial_gradient(440, 420, 60, 500, 500, 760)
  light.add_color_stop(0, backdrop.glow)
  light.add_color_stop(1, backdrop.shade)
  pen.fill_style = light
  pen.fill_rect(0, 0, scene_size, scene_size)

  // The wallpaper is a faint pattern of paw prints.
  ink = "rgb(255 255 255 / 0.06)"
  for row in 0..10 {
    for column in 0..=8 {
      (x, y) = (125.0 * F64(column) + 62.5 * F64(row % 2), 100.0 * F64(row) + 55.0)
      paint_oval(pen, x, y, 10, 8, ink)
      for (right, up) in [(-13.0, 9.0), (-5.0, 16.0), (5.0, 16.0), (13.0, 9.0)] {
        paint_oval(pen, x + right, y - up, 4, 5, ink)
      }
    }
  }
}

fn paint_floor(pen: Pen, backdrop: Backdrop, horizon: F64) {
  pen.fill_style = backdrop.shade
  pen.fill_rect(0, horizon, scene_size, scene_size)
  pen.fill_style = shading(pen, horizon, scene_size, "rgb(10 8 14 / 0.3)", "rgb(10 8 14 / 0.05)")
  pen.fill_rect(0, horizon, scene_size, scene_size)
  pen.fill_style = "rgb(255 250 238 / 0.16)"
  pen.fill_rect(0, horizon - 22.0, scene_size, 22)
}

fn paint_cushion(pen: Pen, backdrop: Backdrop, ground: F64) {
  seam = "M40 22 C250 88 750 88 964 22"
  top = Path2D("{seam} Q930 -40 868 -84 C660 -112 340 -112 136 -84 Q74 -40 40 22")
  underside = Path2D("{seam} C930 84 800 106 502 106 C200 106 74 84 40 22")
  pen.save()
  pen.translate(0, ground)
  for ring in 0..10 {
    paint_oval(pen, 502, 70, 490.0 - 9.0 * F64(ring), 60.0 - 2.0 * F64(ring), "rgb(10 8 14 / 0.04)")
  }

  pen.fill_style = backdrop.cushion
  pen.fill(underside)
  pen.fill(top)
  pen.fill_style = shading(pen, 30, 106, "rgb(10 8 14 / 0.2)", "rgb(10 8 14 / 0.5)")
  pen.fill(underside)
  pen.fill_style = shading(pen, -90, 64, "rgb(10 8 14 / 0.4)", "rgb(10 8 14 / 0)")
  pen.fill(top)
  pen.stroke_style = "#dfbd72"
  pen.line_width = 7
  pen.stroke(Path2D(seam))
  for corner in [40.0, 964.0] { paint_oval(pen, corner, 22, 11, 11, "#dfbd72") }
  pen.restore()
}

fn shading(pen: Pen, top: F64, bottom: F64, top_color: Str, bottom_color: Str) -> CanvasGradient {
  gradient = pen.create_linear_gradient(0, top, 0, bottom)
  gradient.add_color_stop(0, top_color)
  gradient.add_color_stop(1, bottom_color)
  gradient
}

// Turning moves the letters, and doesn't mirror them.
fn paint_snores(pen: Pen, facing: Facing) {
  pen.text_align = if facing == :left { :left } else { :right }
  pen.fill_style = "rgb(255 250 238 / 0.6)"
  for (x, y, size) in [(226.0, 360.0, 44), (264.0, 300.0, 60), (322.0, 230.0, 80)] {
    pen.font = "italic {size}px Georgia, serif"
    pen.fill_text("z", facing.point(Point(x, y)).x, y)
  }
}
