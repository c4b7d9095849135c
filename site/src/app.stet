import ./panels/controls { Controls }
import ./panels/ledger { Ledger }
import ./picture/scene { Scene }
import ./play

view Page() {
  <main class="dark">
    <header>
      <h1>"The Sinking Air Mattress"</h1>
      <p>"“It’s really very comfortable,” said your hosts."</p>
    </header>
    <div class="bedroom">
      <div class="stage"><Scene/></div>
      <Controls/>
    </div>
    <aside>
      <Ledger counted={play.tonight.bed.air}/>
    </aside>
  </main>
}
