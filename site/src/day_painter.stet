// The 24 hours of a day, which someone rates by picking a rating and then pressing or dragging.
import editing { Draft }
import ../../share/clock
import ../../share/hours { Rating, Ratings }
import ./parts { RatingMark }

pub view DayPainter(edit ratings: Draft<Ratings>) {
  var brush = Rating.forbidden

  <div class="stack">
    <h2>"1. Pick a rating"</h2>
    <div class="brushes" role="group" aria-label="Ratings">
      for rating in Rating.all {
        <button
          type="button"
          class="plain brush"
          aria-label={rating.label}
          aria-pressed={@brush == rating}
          on.click={@brush = rating}
        >
          <span class="swatch rated-{rating.name}"><RatingMark rating={rating}/></span>
          {rating.label}
        </button>
      }
    </div>
  </div>
  <div class="stack">
    <h2>"2. Click or drag over your local hours"</h2>
    <div class="day" role="group" aria-label="Your local hours" form-part={edit @ratings}>
      for hour, part in @ratings key hour {
        rating = part.value() else continue
        <button
          type="button"
          class="plain hour rated-{rating.name}"
          aria-label="{clock.hour_text(hour)}, {rating.label}"
          on.click={@ratings[hour].set(@brush)}
          on.pointerenter={if is_dragging(event) { @ratings[hour].set(@brush) }}
          on.pointerleave={if is_dragging(event) { @ratings[hour].set(@brush) }}
        >
          <small>{clock.hour_text(hour)}</small>
          <strong><RatingMark rating={rating}/></strong>
        </button>
      }
    </div>
  </div>
}

// A finger that moves is scrolling the page, so only a mouse or a pen paints by dragging.
fn is_dragging(pointer: PointerEvent) -> Bool { pointer.pressure > 0.0 and not pointer.touch }
