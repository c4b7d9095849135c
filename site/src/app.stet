import widgets/toasts
import ./night { Night }
import ./panels/controls { Controls }
import ./panels/guest_book { GuestBook }
import ./panels/ledger { Ledger }
import ./panels/story { Story }
import ./picture/aim
import ./picture/scene { Scene }
import ./play

// A guest who comes back to bed starts on their first side. No other control can turn them that
// way.
claim never uses Night.send_off except [play.toggle_guest]

view Page() {
  <main class="dark">
    <header>
      <h1>"The Sinking Air Mattress"</h1>
      <p>"“It’s really very comfortable,” said your hosts."</p>
    </header>
    <div class="bedroom">
      <div class="stage"><Scene/><Caption/></div>
      <Controls/>
    </div>
    <aside>
      <Ledger counted={play.tonight.bed.air} can_peel={play.is_weekend}/>
      <Story entries={play.tonight.diary}/>
    </aside>
    if play.is_book_open {
      <GuestBook
        ended={play.tonight}
        on.close={play.close_book()}
        on.restart={play.start_over()}
        on.go_on={play.go_on()}
      />
    }
    <toasts.ToastList/>
  </main>
}

view Caption() {
  <div class="caption">
    <p>{play.tool.hint}</p>
    if aim.shown is some(index) {
      chamber = play.tonight.bed.air.chambers[index]
      <p id="reading">
        "Chamber {index + 1}: {chamber.units.with_commas()} units, pressure {chamber.pressure().with_commas()}"
      </p>
    }
  </div>
}
