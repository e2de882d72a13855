// The finishing touches, and saving the picture.
import browser
import icons { Icon }
import widgets/toasts
import ./choices { Choices }
import ./framing { framed }
import ./link { link_to }
import ./portrait { Backdrop, Eyes, Frame, Portrait, file_name, max_typed_name_length }
import ./studio

pub view FramePanel(portrait: Portrait) {
  <div class="stack">
    <hgroup>
      <h2>"Finishing touches"</h2>
      <p>"These dress the portrait, and leave the genes alone."</p>
    </hgroup>
    <div class="question">
      <strong><label for="name">"Name"</label></strong>
      <input
        id="name"
        maxlength={max_typed_name_length}
        placeholder="Who is this?"
        value={studio.name}
        on.input={studio.rename(value)}
      />
    </div>
    <Choices
      name="eyes"
      title="Eyes"
      options={Eyes.all}
      chosen={portrait.eyes}
      on.pick={studio.change(Portrait { ..studio.portrait, eyes: value })}
    >
      view label(eyes) {
        <i class="swatch" style.background-color={eyes.outer}></i>{eyes.label}
      }
    </Choices>
    <Choices
      name="backdrop"
      title="Backdrop"
      options={Backdrop.all}
      chosen={portrait.backdrop}
      on.pick={studio.change(Portrait { ..studio.portrait, backdrop: value })}
    >
      view label(backdrop) {
        <i class="swatch" style.background-color={backdrop.shade}></i>{backdrop.label}
      }
    </Choices>
    <Choices
      name="frame"
      title="Frame"
      options={Frame.all}
      chosen={portrait.frame}
      on.pick={studio.change(Portrait { ..studio.portrait, frame: value })}
    >
      view label(frame) { {frame.label} }
    </Choices>
    <section class="hiding caption" aria-label="Caption">
      (heading, subheading, small_print) = portrait.caption(studio.shown_name)
      <h2>{heading}</h2>
      <p><i>{subheading}</i></p>
      <p><small>{small_print}</small></p>
    </section>
    <p class="muted">
      "“Save portrait” downloads the framed picture as a PNG, with this caption under it."
      " To come back to your cat later, bookmark this page."
    </p>
  </div>
}

pub view ShareButtons() {
  <button class="ghost" on.click={await copy_link()}><Icon name={icons.link}/>"Copy link"</button>
  <button class="primary" on.click={await save(studio.shown, studio.shown_name)}>
    <Icon name={icons.download}/>"Save portrait"
  </button>
}

fn copy_link() {
  // A copy that failed is reported as failed, and never as made.
  claim before toasts.show(message, kind, _) {
    Clipboard.write returned true
      or (kind == :error and message == "This browser wouldn't copy the link.")
  }

  claim after Clipboard.write(_) returned false { toasts.show called }

  here = window.location
  if await Clipboard.write(
    "{here.origin}{here.pathname}{link_to(studio.shown, studio.shown_name)}"
  ) {
    toasts.show("Copied a link to this cat.", kind: :success)
  } else {
    toasts.show("This browser wouldn't copy the link.", kind: :error)
  }
}

fn save(portrait: Portrait, name: Str) {
  canvas = await framed(portrait, name)
  if await canvas.blob("image/png") is some(png) {
    Files.download(File([png], file_name(name), type: "image/png"))
  } else {
    toasts.show("This browser couldn't make the picture.", kind: :error)
  }
}
