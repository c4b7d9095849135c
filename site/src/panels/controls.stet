// The buttons under the picture.
import icons { Icon }
import ../book
import ../guest { Guest }
import ../picture/faces { Portrait }
import ../play { Tool }

pub view Controls() {
  <div class="controls">
    <Tools/>
    <Guests/>
    <Actions/>
  </div>
}

view Tools() {
  <fieldset>
    <legend>"Your tool"</legend>
    for tool in Tool.all {
      <button aria-pressed={play.tool == tool} on.click={play.choose(tool)}>
        <Icon name={icon_of(tool)}/>
        {tool.label}
      </button>
    }
  </fieldset>
}

table icon_of(tool: Tool) -> icons.Drawing {
  :hand  => icons.hand
  :pin   => icons.pin
  :patch => icons.bandage
}

view Guests() {
  <fieldset>
    <legend>"Who’s in bed"</legend>
    for guest in Guest.all {
      is_in_bed = play.tonight.has(guest)
      <button
        aria-pressed={is_in_bed}
        disabled={play.is_weekend}
        on.click={play.toggle_guest(guest)}
      >
        <Portrait guest={guest} mood={if is_in_bed { :asleep } else { :startled }}/>
        {guest.title}
      </button>
    }
  </fieldset>
}

view Actions() {
  <fieldset>
    <legend>"Through the night"</legend>
    <button on.click={play.work_pump()}><Icon name={icons.wind}/>"Pump"</button>
    <HurryOrReviews/>
    <button on.click={play.start_over()}><Icon name={icons.rotate_ccw}/>"Restart"</button>
    <button class="weekend" aria-pressed={play.is_weekend} on.click={play.toggle_weekend()}>
      <Icon name={icons.calendar_days}/>
      "Weekend"
    </button>
  </fieldset>
}

// One button does both jobs, so that it keeps the focus when the night ends or starts over.
view HurryOrReviews() {
  live is_over = play.tonight.is_over()

  <button
    aria-pressed={if @is_over { none } else { some(play.tonight.is_hurried) }}
    on.click={if @is_over { book.open() } else { play.toggle_hurry() }}
  >
    <Icon name={if @is_over { icons.book_open } else { icons.alarm_clock }}/>
    if @is_over { "Reviews" } else { "Hurry" }
  </button>
}
