// Paints the eyes, the nose and the whiskers, over the fur. They're measured from the point between
// the eyes, and each is drawn for one side and then mirrored.
import browser
import math { tau }
import ./anatomy { Spot }
import ./cat { Cat }
import ./fur { Pen, aim }
import ./portrait { Eyes, Portrait }
import ./skin { skin_of }
import ./verdict { as_shown }

const liner = "#211615"

pub fn paint_face(pen: Pen, portrait: Portrait, is_blinking: Bool = false) {
  pose = portrait.pose
  pen.save()
  aim(pen, portrait.facing)
  pen.translate(pose.head.x, pose.head.y)
  pen.rotate(pose.head_tilt)
  pen.line_cap = :round
  pen.line_join = :round
  for side in [1.0, -1.0] {
    pen.save()
    pen.scale(side, 1)
    if pose == :sleeping or is_blinking {
      paint_closed_eye(pen)
    } else {
      paint_open_eye(pen, portrait.eyes, side)
    }

    paint_muzzle(pen)
    paint_whiskers(pen)
    pen.restore()
  }

  paint_nose(pen, nose_color(as_shown(portrait.cat, portrait.facing)))
  pen.restore()
}

fn paint_open_eye(pen: Pen, eyes: Eyes, side: F64) {
  almond = Path2D(
    "M33 12 C30 -18 48 -36 70 -35 C86 -34 97 -25 102 -16 C99 8 84 22 64 21 C52 21 42 16 33 12Z"
  )
  iris = pen.create_radial_gradient(64, 0, 8, 65, -6, 36)
  iris.add_color_stop(0, eyes.inner)
  iris.add_color_stop(1, eyes.outer)
  lid_shadow = pen.create_linear_gradient(0, -36, 0, -8)
  lid_shadow.add_color_stop(0, "rgb(20 10 5 / 0.6)")
  lid_shadow.add_color_stop(1, "rgb(20 10 5 / 0)")

  pen.fill_style = iris
  pen.fill(almond)
  paint_oval(pen, 64, -7, 14, 23, "#120d0e")
  pen.fill_style = lid_shadow
  pen.fill(almond)

  // The glints aren't mirrored, since both come from one lamp.
  paint_oval(pen, 64.0 - 10.0 * side, -18, 6.5, 6, "rgb(255 255 255 / 0.95)")
  paint_oval(pen, 64.0 + 9.0 * side, 6, 3, 2.5, "rgb(255 255 255 / 0.5)")
  pen.stroke_style = liner
  pen.line_width = 3
  pen.stroke(almond)
  paint_line(pen, "M29 19 L33 10 C30 -18 48 -36 70 -35 C86 -34 97 -25 105 -16", 4.5, liner)
}

fn paint_closed_eye(pen: Pen) {
  // The pale line lets the eye show on a black cat.
  paint_line(pen, "M36 10 Q68 30 98 2", 5, "rgb(255 245 230 / 0.22)")
  paint_line(pen, "M32 3 Q68 26 102 -6", 5, liner)
}

fn paint_muzzle(pen: Pen) {
  paint_line(pen, "M27 22 Q20 30 19 40", 5, "rgb(40 20 15 / 0.1)")
  paint_line(pen, "M6 83 Q20 91 36 81", 3, "rgb(255 245 230 / 0.14)")
  paint_line(pen, "M0 58 L0 71 C6 85 26 87 38 75", 2.6, "rgb(40 22 20 / 0.75)")
  for (x, y) in [(28.0, 58.0), (39.0, 55.0), (32.0, 67.0), (44.0, 64.0)] {
    paint_oval(pen, x, y, 1.6, 1.4, "rgb(40 22 20 / 0.35)")
  }
}

const whiskers: List<Text> = [
  "M44 55 Q130 26 214 38 Q130 29 44 57Z",
  "M47 62 Q140 48 226 78 Q140 51 47 64Z",
  "M46 68 Q132 68 206 116 Q132 71 46 70Z",
  "M42 73 Q112 86 166 142 Q111 89 42 75Z",
  "M56 -52 Q76 -98 122 -118 Q77 -96 57 -51Z",
]

fn paint_whiskers(pen: Pen) {
  pen.fill_style = "rgb(255 252 245 / 0.9)"
  for whisker in whiskers {
    paint_line(pen, whisker, 1.2, "rgb(40 22 20 / 0.14)")
    pen.fill(Path2D(whisker))
  }
}

// The cat is as it's shown, with no marking that's set aside.
fn nose_color(cat: Cat) -> Literal {
  coat = cat.coat()
  match (skin_of(cat).patch(Spot { part: :head, along: 0.68, across: 0.5 }), coat.color.dark) {
    (:white, _) => "#eba3a3"
    (:ginger, _) => "#df8a7c"
    _ if coat.striping == :all_over => "#b56c60"
    (_, some(:blue)) => "#555a6a"
    (_, some(:chocolate)) => "#4f2e26"
    (_, some(:lilac)) => "#96737c"
    else => "#1b1618"
  }
}

fn paint_nose(pen: Pen, color: Str) {
  outline = "M-17 40 Q0 34 17 40 Q20 45 12 50 Q5 54 0 60 Q-5 54 -12 50 Q-20 45 -17 40Z"
  pen.fill_style = color
  pen.fill(Path2D(outline))
  paint_line(pen, outline, 1.6, "rgb(50 22 20 / 0.5)")
  paint_oval(pen, -4, 41.5, 7, 2, "rgb(255 255 255 / 0.28)")
}

fn paint_line(pen: Pen, path: Str, width: F64, color: Str) {
  pen.stroke_style = color
  pen.line_width = width
  pen.stroke(Path2D(path))
}

pub fn paint_oval(pen: Pen, x: F64, y: F64, half_width: F64, half_height: F64, color: Str) {
  pen.fill_style = color
  pen.begin_path()
  pen.ellipse(x, y, half_width, half_height, 0, 0, tau)
  pen.fill()
}
