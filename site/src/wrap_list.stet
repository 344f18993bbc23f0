// A list of wraps. On a phone it's one row, which scrolls sideways and says which wraps it's
// showing.
import icons { Icon }
import page
import viewport
import ./keys { keep_space }
import ./pegs { Wrap }
import ./wraps { letter }

// These follow the style sheet. Up to this width of window, it has one row that fits at least this
// many wraps, with this many pixels between them.
const phone_width = 720
const always_fit = 8
const spacing = 3.0

// How far a game has got. It changes as each throw begins, ends or is undone.
pub data Progress { throws: Size, is_moving: Bool }

// The first `right` wraps are marked as right. Given `progress`, it goes back to its newest wrap
// whenever that or the list changes.
pub view WrapList(
  label: Str,
  wraps: [Wrap],
  right: Int,
  rest_are_stray: Bool = false,
  progress: Progress? = none,
) {
  // These are in pixels. The pitch is from one wrap to the next.
  var row_width = 0.0
  var pitch = 0.0
  var scrolled = 0.0

  live id: HtmlName = "wraps-{label}"
  live is_long = wraps.size > always_fit and viewport.width <= phone_width

  // The wraps that show whole, give or take a pixel, are those in `start..end`.
  live start = ((@scrolled - 1.0) / @pitch).ceil().to_int_clamped(0, wraps.size)
  live end =
    ((@scrolled + @row_width + spacing + 1.0) / @pitch).floor().to_int_clamped(0, wraps.size)

  task measure {
    run while @is_long

    // Until then, the row may still hold "No wraps yet", which is wider than a wrap.
    await next_draw()
    await page.watch_rect("#{@id}", row => {
      @row_width = (row else return).width
      @pitch = (page.rect("#{@id} li") else return).width + spacing
    })
  }

  task show_newest {
    run while @is_long and progress is not none
    restart on wraps, progress, @row_width, @pitch

    scroll_to(wraps.size)
  }

  fn scroll_to(first: Int) {
    Window.scroll(@id, (F64(first) * @pitch).round().to_int() else 0, 0)
  }

  <h2>{label}</h2>
  if @is_long and @pitch > 0.0 and @end - @start < wraps.size {
    // A button that's really disabled would lose the keyboard's focus at the end of the list.
    <div class="pager" role="group" aria-label="More of {label}" on.keydown={keep_space(event)}>
      <button
        class="ghost icon"
        aria-label="Earlier wraps of {label}"
        aria-disabled={@start == 0}
        on.click={scroll_to(@start - (@end - @start))}
      >
        <Icon name={icons.chevron_left}/>
      </button>
      <span>"{@start + 1}–{@end} of {wraps.size}"</span>
      <button
        class="ghost icon"
        aria-label="Later wraps of {label}"
        aria-disabled={@end == wraps.size}
        on.click={scroll_to(@end)}
      >
        <Icon name={icons.chevron_right}/>
      </button>
    </div>
  }
  <ol id={@id} aria-label={label} on.scroll={@scrolled = event.left}>
    for i, wrap in wraps key i {
      <li class.right={i < right} class.stray={i >= right and rest_are_stray}>
        "{letter(wrap.peg)}"
        <span class="sr-only">" {wrap.direction.name}"</span>
        <Icon name={if wrap.direction == :clockwise { icons.rotate_cw } else { icons.rotate_ccw }}/>
      </li>
    }
    if wraps.is_empty() { <li class="nothing">"No wraps yet"</li> }
  </ol>
}
