// The stroke as an arrow. Pressing or dragging on it aims there, without putting.
import ../aiming
import ../rules/stroke { Stroke }
import ../rules/vector { Vector }

// The dial's radius is 100, so that the arrow's length is the strength. This includes its rim.
const width = 232.0

pub view Dial() {
  var is_held = false

  fn aim_at_pointer(event: PointerEvent) {
    from_center = Vector { x: event.x / event.width - 0.5, y: event.y / event.height - 0.5 }
    if @is_held { aiming.aim_at(Stroke.along(from_center * (width / 100.0))) }
  }

  <svg
    class="dial"
    viewBox="{-width / 2.0} {-width / 2.0} {width} {width}"
    role="img"
    aria-label="Aiming dial"
    on.pointerdown={
      @is_held = event.button == 0
      aim_at_pointer(event)
    }
    on.pointermove={aim_at_pointer(event)}
    on.pointerup={@is_held = false}
    on.pointercancel={@is_held = false}
  >
    <circle class="face" r="112"/>
    <circle class="mark" r="100"/>
    <circle class="mark" r="50"/>
    <path class="mark" d="M-100 0H100M0-100V100"/>
    <path
      class="arrow"
      transform="rotate({aiming.aim.angle})"
      d="M0 0V{-aiming.aim.strength}m-12 13l12-13l12 13"
    />
    <circle r="9" fill="white"/>
  </svg>
}
