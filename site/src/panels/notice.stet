// Says why a tool did nothing. It goes only where there's never anything to press.
import page
import ../notices

// This is drawn in the caption. If that's below the window, it moves to the wall on the left.
pub view Notice() {
  var is_on_wall = false

  task keep_in_sight {
    run while notices.newest is not none

    loop {
      caption = page.rect(".caption") else return
      @is_on_wall = caption.y + caption.height > F64(Window.size().1)
      _ = await Window.next_frame()
    }
  }

  // The key has a screen reader announce the same words again.
  <div class="notice" class.on-wall={@is_on_wall} role="status">
    if notices.newest is some(words) { <p key={notices.count}>{words}</p> }
  </div>
}
