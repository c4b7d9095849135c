// The buttons under the picture.
import icons { Icon }
import ../guest { Guest }
import ../picture/faces { Portrait }
import ../play { Tool }

pub view Controls() {
  <div class="controls">
    <Tools/>
    <Guests/>
    <Actions/>
  </div>
}

view Tools() {
  <fieldset>
    <legend>"Your tool"</legend>
    for tool in Tool.all {
      <button aria-pressed={play.tool == tool} on.click={play.choose(tool)}>
        <Icon name={icon_of(tool)}/>
        {tool.label}
      </button>
    }
  </fieldset>
}

table icon_of(tool: Tool) -> icons.Drawing {
  :hand  => icons.hand
  :pin   => icons.pin
  :patch => icons.bandage
}

view Guests() {
  <fieldset>
    <legend>"Who’s in bed"</legend>
    for guest in Guest.all {
      is_in_bed = play.tonight.has(guest)
      <button aria-pressed={is_in_bed} on.click={play.toggle_guest(guest)}>
        <Portrait guest={guest} mood={if is_in_bed { :asleep } else { :startled }}/>
        {guest.title}
      </button>
    }
  </fieldset>
}

view Actions() {
  <fieldset>
    <legend>"Through the night"</legend>
    <button on.click={play.work_pump()}><Icon name={icons.wind}/>"Pump"</button>
    if play.tonight.is_over() {
      <button on.click={play.open_book()}><Icon name={icons.book_open}/>"Reviews"</button>
    } else {
      <button aria-pressed={play.tonight.is_hurried} on.click={play.toggle_hurry()}>
        <Icon name={icons.alarm_clock}/>"Hurry"
      </button>
    }
    <button on.click={play.start_over()}><Icon name={icons.rotate_ccw}/>"Restart"</button>
  </fieldset>
}
