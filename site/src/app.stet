import ./book
import ./night { Night }
import ./panels/caption { Caption }
import ./panels/controls { Controls }
import ./panels/guest_book { GuestBook }
import ./panels/hosting { HowToHost, Standing }
import ./panels/ledger { Ledger }
import ./panels/story { Story }
import ./picture/scene { Scene }
import ./play
import ./presses

// A guest who comes back to bed starts on their first side. No other control can turn them that
// way.
claim never uses Night.send_off except [play.toggle_guest]

// A button or a key that's let go in another window is never reported.
task let_go_on_blur {
  loop {
    await Window.wait_for(["blur"])
    presses.forget_all()
    play.let_go()
  }
}

view Page() {
  <main class="dark" on.mount={presses.listen()}>
    <header>
      <h1>"The Sinking Air Mattress"</h1>
      <p>"“It’s really very comfortable,” said your hosts."</p>
    </header>
    <div class="bedroom">
      <div class="stage"><Scene/><Standing tonight={play.tonight}/><Caption/></div>
      <Controls/>
    </div>
    <aside>
      if play.is_weekend { <HowToHost/> }
      <Ledger counted={play.tonight.bed.air} can_peel={play.is_weekend}/>
      <Story entries={play.tonight.diary}/>
    </aside>
    if book.is_open {
      <GuestBook
        ended={play.tonight}
        on.close={book.close()}
        on.restart={play.start_over()}
        on.go_on={play.start_next_night()}
        on.top_up={play.start_next_night(should_top_up: true)}
        on.next_weekend={play.start_next_weekend()}
      />
    }
  </main>
}
