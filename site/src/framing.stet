// Paints the frame, and the whole framed picture that's saved.
import browser
import ./face { paint_face, paint_oval }
import ./fur { Pen }
import ./portrait { Frame, Portrait }
import ./scene { Finish, paint_scene }

// A molding seen in section. Each step is how far in it is, and how bright it is from -1 to 1.
const profile: List<(F64, F64)> = [
  (0, -0.8), (0.1, 0.9), (0.22, 0), (0.3, -0.8), (0.6, 0.5), (0.66, -0.9), (0.86, -0.7),
  (0.92, 0.8), (1, -1),
]

pub fn paint_frame(pen: Pen, frame: Frame, width: F64, height: F64, depth: F64) {
  pen.save()

  // The sides go clockwise from the top, and the lamp is at the top left.
  for (length, shade) in [(width, 0.0), (height, 0.14), (width, 0.2), (height, 0.06)] {
    paint_molding(pen, frame, length, depth, shade)
    pen.transform(0, 1, -1, 0, length, 0)
  }

  pen.restore()
}

fn paint_molding(pen: Pen, frame: Frame, length: F64, depth: F64, shade: F64) {
  mitered = Path2D("M0 0 H{length} L{length - depth} {depth} H{depth}Z")
  finish = pen.create_linear_gradient(0, 0, 0, depth)
  for (inset, brightness) in profile {
    finish.add_color_stop(inset, frame.dark.toward(frame.light, 0.5 + 0.5 * brightness).css())
  }

  pen.fill_style = finish
  pen.fill(mitered)
  (inset, radius) = (0.76 * depth, 0.075 * depth)
  beads = (length / (2.8 * radius)).to_int_clamped(1, 1000)
  for bead in 0..=beads {
    x = inset + (length - 2.0 * inset) * F64(bead) / F64(beads)
    paint_oval(pen, x, inset, radius, radius, frame.dark.toward(frame.light, 0.8).css())
  }

  pen.fill_style = "rgb(20 10 0 / {shade})"
  pen.fill(mitered)
}

const molding_depth = 76.0
const margin = 156
const picture_size = Finish.fine.pixels
const caption_height = 190

// The portrait in its frame, with a caption on the mat.
pub fn framed(portrait: Portrait, name: Str) -> HTMLCanvasElement {
  claim before paint_scene(painted, _) { painted == portrait }
  claim before paint_face(_, painted, _) { painted == portrait }

  (heading, subheading, small_print) = portrait.caption(name)
  picture = await paint_scene(portrait, :fine)
  paint_face(picture, portrait)

  canvas = document.create_element("canvas")
  canvas.width = picture_size + 2 * margin
  canvas.height = canvas.width + caption_height
  pen = canvas.get_context("2d") else panic("this browser can't draw on a canvas")
  pen.fill_style = "#f8f2e4"
  pen.fill_rect(0, 0, canvas.width, canvas.height)
  pen.fill_style = "#ddd0b6"
  pen.fill_rect(margin - 7, margin - 7, picture_size + 14, picture_size + 14)
  pen.draw_image(picture.canvas, margin, margin)
  write_line(pen, heading, "bold 68px", 104)
  write_line(pen, subheading, "italic 38px", 166)
  write_line(pen, small_print, "27px", 220)
  paint_frame(pen, portrait.frame, F64(canvas.width), F64(canvas.height), molding_depth)
  canvas
}

fn write_line(pen: Pen, words: Str, style: Str, below_picture: Int) {
  pen.font = "{style} Georgia, serif"
  pen.fill_style = "#43342a"
  pen.text_align = :center
  pen.fill_text(
    words,
    margin + picture_size / 2,
    margin + picture_size + below_picture,
    max_width: picture_size,
  )
}
