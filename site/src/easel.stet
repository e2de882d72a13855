// The large portrait, which regrows whenever it changes.
import browser
import math { tau }
import ./cat { Cat }
import ./face { paint_face }
import ./framing { paint_frame }
import ./fur { Pen }
import ./geometry { Point }
import ./loupe { explain }
import ./placing { Gesture }
import ./portrait { Frame, Portrait }
import ./pose { scene_size }
import ./scene { Finish, new_sheet, paint_scene, scene_pen, show }
import ./verdict { as_shown }

const pixels = Finish.fine.pixels
const frame_depth = 56.0
const regrowth_ms = 550.0

// The arrow keys start from here, which is on an unturned cat in both poses.
const first_mark = Point(460, 560)
const mark_step = 20.0

table arrow_heading(key_name: Str) -> Point? {
  "ArrowLeft"  => Point(-1, 0)
  "ArrowRight" => Point(1, 0)
  "ArrowUp"    => Point(0, -1)
  "ArrowDown"  => Point(0, 1)
  else         => none
}

// A mouse that moves no more than this many pixels has clicked, and not dragged.
const click_slack = 4.0

data Press { start: Point, is_finger: Bool }

pub view Easel(portrait: Portrait, name: Str, is_painting: Bool, on.paint: Gesture) {
  var pointer: Point? = none
  var press: Press? = none
  live shown_cat = as_shown(portrait.cat, portrait.facing)
  live pointed_spot = if @pointer is some(point) {
    portrait.pose.spot_at(point, portrait.cat.coat().length, portrait.facing)
  } else {
    none
  }

  // A finger never moves away, so its note goes when the picture changes. But after a marking, the
  // arrow keys go on from where they were.
  task stop_pointing {
    restart on Portrait { ..portrait, cat: Cat { ..portrait.cat, markings: [] } }, is_painting

    @pointer = none
    @press = none
  }

  task paint {
    restart on portrait

    await next_draw()
    pen = scene_pen(document.element("canvas#portrait"))
    scene = await paint_scene(portrait, :fine)
    awake = with_face(scene, portrait, false)
    is_lively = not Window.matches_media("(prefers-reduced-motion: reduce)")
    if is_lively { await spread(pen, awake, portrait) }
    show(pen, awake)
    if is_lively and portrait.pose == :sitting {
      await keep_blinking(pen, awake, with_face(scene, portrait, true))
    }
  }

  fn steer(event: KeyEvent) {
    heading = arrow_heading(event.key) else return
    if event.alt or event.ctrl or event.meta { return }
    event.prevent_default()
    moved = (@pointer else portrait.facing.point(first_mark)).plus(heading.times(mark_step))
    @pointer = Point(moved.x.clamp(0, scene_size), moved.y.clamp(0, scene_size))
  }

  fn paint_at_mark(event: KeyEvent) {
    point = @pointer else return
    if is_painting and not event.repeat { on.paint(Gesture { from: point, to: point }) }
  }

  fn begin_press(event: PointerEvent) {
    @pointer = scene_point(event)
    @press = if is_painting and event.button == 0 and not event.ctrl {
      Press { start: scene_point(event), is_finger: event.touch }
    } else {
      none
    }
  }

  fn end_press(event: PointerEvent) {
    Press { start, is_finger } = @press.take() else return
    end = scene_point(event)
    is_drag = not is_finger and end.distance(start) > click_slack * scene_size / event.width
    on.paint(Gesture { from: start, to: if is_drag { end } else { start } })
    if is_finger { @pointer = none }
  }

  <div class="easel" class.painting={is_painting}>
    // Only the browser can tell a finger's tap from a touch that scrolls, and a tap clicks.
    <div class="framed" role="presentation" on.click={end_press(event)}>
      <canvas
        id="frame"
        key={portrait.frame}
        width={pixels}
        height={pixels}
        aria-hidden="true"
        on.mount={paint_border(element, portrait.frame)}
      ></canvas>
      <canvas
        id="portrait"
        width={pixels}
        height={pixels}
        role="img"
        aria-label="{portrait.cat.description().title}, {portrait.pose.name}"
        tabindex="0"
        on.keydown={if event.key == "Enter" { paint_at_mark(event) } else { steer(event) }}
        on.blur={@pointer = none}
        on.pointermove={@pointer = scene_point(event)}
        on.pointerdown={begin_press(event)}
        on.pointerup={if not event.touch { end_press(event) }}
        on.pointerleave={if not event.touch { @pointer = none }}
        on.pointercancel={
          @pointer = none
          @press = none
        }
      ></canvas>
      <div class="key-guide">
        if @pointer is some(point) {
          percent = point.times(100.0 / scene_size)
          <i class="mark" style.left="{percent.x}%" style.top="{percent.y}%"></i>
        } else if is_painting {
          <p>"Use the arrow keys to point at the fur, and Enter to paint."</p>
        } else {
          <p>"Use the arrow keys to point at the fur."</p>
        }
      </div>
      if @press is some(Press { start, is_finger: false }) and @pointer is some(end) {
        <svg class="streak" viewBox="0 0 {scene_size} {scene_size}" aria-hidden="true">
          <line x1={start.x} y1={start.y} x2={end.x} y2={end.y}/>
        </svg>
      }
      if @pointed_spot is some(spot) { <p class="loupe">{explain(@shown_cat, spot)}</p> }
      if not name.is_empty() { <p class="nameplate">{name}</p> }
    </div>
  </div>
}

fn scene_point(event: PointerEvent) -> Point {
  Point(event.x, event.y).times(scene_size / event.width)
}

fn paint_border(canvas: HTMLCanvasElement, frame: Frame) {
  paint_frame(scene_pen(canvas), frame, scene_size, scene_size, frame_depth)
}

fn with_face(scene: Pen, portrait: Portrait, is_blinking: Bool) -> Pen {
  pen = new_sheet(pixels)
  show(pen, scene)
  paint_face(pen, portrait, is_blinking: is_blinking)
  pen
}

// The new coat spreads from the face over whatever was there. Each frame adds a thin layer of it,
// which leaves the edge soft.
fn spread(pen: Pen, picture: Pen, portrait: Portrait) {
  head = portrait.facing.point(portrait.pose.head)
  start = await Window.next_frame()
  loop {
    progress = (await Window.next_frame() - start) / regrowth_ms
    if progress >= 1.0 { return }
    pen.save()
    pen.begin_path()
    pen.arc(head.x, head.y, 1.2 * scene_size * progress, 0, tau)
    pen.clip()
    pen.global_alpha = 0.3
    show(pen, picture)
    pen.restore()
  }
}

fn keep_blinking(pen: Pen, open: Pen, closed: Pen) {
  loop {
    await sleep(6s)
    show(pen, closed)
    await sleep(160ms)
    show(pen, open)
  }
}
