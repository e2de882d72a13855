// Paints a cat's fur on a clear canvas, one body part at a time.
import browser
import math { tau }
import ./anatomy { Spot }
import ./brush { Stroke, stroke }
import ./coat { Length }
import ./facing { Facing }
import ./geometry { Tube, mix }
import ./noise { scatter }
import ./pelt { Tint }
import ./pose { Layer, scene_size }

pub type Pen = CanvasRenderingContext2D

// Until the pen is restored, it draws a pose's shapes where a cat that faces this way has them.
pub fn aim(pen: Pen, facing: Facing) {
  if facing == :right { pen.transform(-1, 0, 0, 1, scene_size, 0) }
}

pub fn paint_layer(pen: Pen, layer: Layer, length: Length, spacing: F64) {
  cast_shadow(pen, layer)
  strokes = layer.hairs.map(hair => stroke(hair, layer.shape, length))
  for i in 0..strokes.size by 2 {
    paint_undercoat(pen, layer.shape, layer.hairs[i].spot, strokes[i], 1.8 * spacing)
  }

  for mark in strokes { paint_stroke(pen, mark, mark.half_width(spacing)) }
  pen.global_alpha = 1

  match layer.part {
    :left_ear | :right_ear => {
      paint_inner_ear(pen, layer.shape)
      paint_ear_tuft(pen, layer.shape, if layer.part == :left_ear { 0.86 } else { 0.14 })
      pen.global_alpha = 1
    }
    :left_leg | :right_leg | :hind_paw => paint_toes(pen, layer.shape)
    else => {}
  }
}

// A dab of color under a hair, kept inside the outline, so that nothing shows between the hairs.
fn paint_undercoat(pen: Pen, shape: Tube, spot: Spot, mark: Stroke, radius: F64) {
  end = radius / shape.length
  rib = shape.rib(spot.along.clamp(end, 1.0 - end))
  edge = min(0.5 * radius / rib.radius, 0.5)
  center = rib.at(spot.across.clamp(edge, 1.0 - edge))
  pen.global_alpha = mark.opacity.powi(3)
  pen.fill_style = mark.tint.css()
  pen.begin_path()
  pen.arc(center.x, center.y, radius, 0, tau)
  pen.fill()
}

fn paint_stroke(pen: Pen, mark: Stroke, half_width: F64) {
  side = mark.tip.minus(mark.root).unit().sideways().times(half_width)
  widest = mark.root.toward(mark.tip, 0.3)
  pen.global_alpha = mark.opacity
  pen.fill_style = mark.tint.css()
  pen.begin_path()
  pen.move_to(mark.root.x, mark.root.y)
  pen.line_to(widest.x + side.x, widest.y + side.y)
  pen.line_to(mark.tip.x, mark.tip.y)
  pen.line_to(widest.x - side.x, widest.y - side.y)
  pen.fill()
}

// Darkens the fur that's already painted, round the part that's about to go over it. Many faint
// outlines of different widths add up to a soft edge.
fn cast_shadow(pen: Pen, layer: Layer) {
  from = match layer.part {
    :left_leg | :right_leg => 0.3
    :haunch | :tail => 0.18
    :hind_paw => 0.45
    :head => 0.0
    else => return
  }

  pen.save()
  pen.global_composite_operation = :source_atop
  pen.stroke_style = "rgb(30 18 20 / 0.035)"
  pen.line_join = :round
  pen.line_cap = :round
  trace_strip(pen, layer.shape, from, 1, 0)
  for width in 8..64 by 7 {
    pen.line_width = width
    pen.stroke()
  }

  pen.restore()
}

// Goes down one side of a tube and back up the other, `margin` of the way in from its edges.
fn trace_strip(pen: Pen, shape: Tube, from: F64, to: F64, margin: F64) {
  stops = List.filled_by(31, i => mix(from, to, F64(i) / 30.0))
  down = stops.map(along => shape.at(along, margin))
  up = stops.reversed().map(along => shape.at(along, 1.0 - margin))
  pen.begin_path()
  for point in down + up { pen.line_to(point.x, point.y) }
}

fn paint_inner_ear(pen: Pen, shape: Tube) {
  (base, tip) = (shape.at(0.2, 0.5), shape.at(0.9, 0.5))
  skin = pen.create_linear_gradient(base.x, base.y, tip.x, tip.y)
  skin.add_color_stop(0, "rgb(140 78 76 / 0.9)")
  skin.add_color_stop(0.5, "rgb(222 152 146 / 0.7)")
  skin.add_color_stop(1, "rgb(222 152 146 / 0.1)")
  pen.fill_style = skin
  trace_strip(pen, shape, 0.1, 0.9, 0.18)
  pen.fill()
}

// Pale hairs sweep across an ear from its inner edge, which is `edge` of the way across it.
fn paint_ear_tuft(pen: Pen, shape: Tube, edge: F64) {
  for i in 0..44 {
    (along, reach) = (mix(0.26, 0.68, scatter(5, i, 0)), mix(0.3, 0.85, scatter(6, i, 0)))
    root = shape.at(along, edge)
    tip = shape.at(along + 0.2 * scatter(7, i, 0), mix(edge, 1.0 - edge, reach))
    paint_stroke(pen, Stroke { root, tip, tint: Tint(255, 244, 230), opacity: 0.35 }, 1.3)
  }
}

fn paint_toes(pen: Pen, shape: Tube) {
  pen.stroke_style = "rgb(30 18 20 / 0.3)"
  pen.line_width = 2.5
  pen.line_cap = :round
  pen.begin_path()
  for side in [-1.0, 1.0] {
    knuckle = shape.at(1.0 - 26.0 / shape.length, 0.5 + 0.16 * side)
    tip = shape.at(1.0 - 1.0 / shape.length, 0.5 + 0.32 * side)
    pen.move_to(knuckle.x, knuckle.y)
    pen.line_to(tip.x, tip.y)
  }

  pen.stroke()
}
