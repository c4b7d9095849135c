// The line under the picture: the tool's hint, the outlined chamber's reading and any notice.
import page
import ../notices
import ../picture/aim
import ../play

// A weekend's goal takes the place of Hand's hint for this long, by the bedroom's clock. On a phone
// the panel that explains a weekend is below the first screen, so a new host might not see it.
const opening_seconds = 10 * 60

pub view Caption() {
  live is_opening = play.tonight.weekend?.day == :friday and play.tonight.time < opening_seconds

  <div class="caption">
    <p>
      if @is_opening and play.tool == :hand {
        "Patch the seams, and let them sleep."
      } else {
        {play.tool.hint}
      }
    </p>
    if aim.outlined is some(index) {
      chamber = play.tonight.bed.air.chambers[index]
      <p id="reading">
        "Chamber {index + 1}"
        <span>
          ": {chamber.units.with_commas()} units, pressure {chamber.pressure().with_commas()}"
        </span>
      </p>
    }
    <Notice/>
  </div>
}

// A notice goes only where there's never anything to press. That's in the caption, or on the wall
// on the left if the caption is below the window.
view Notice() {
  var is_on_wall = false

  task keep_in_sight {
    run while notices.newest is not none

    loop {
      caption = page.rect(".caption") else return
      @is_on_wall = caption.y + caption.height > F64(Window.size().1)
      _ = await Window.next_frame()
    }
  }

  // The key has a screen reader announce the same words again.
  <div class="notice" class.on-wall={@is_on_wall} role="status">
    if notices.newest is some(words) { <p key={notices.count}>{words}</p> }
  </div>
}
