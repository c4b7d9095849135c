import ./panels/controls { Controls }
import ./picture/scene { Scene }

view Page() {
  <main class="dark">
    <header>
      <h1>"The Sinking Air Mattress"</h1>
      <p>"“It’s really very comfortable,” said your hosts."</p>
    </header>
    <div class="bedroom">
      <div class="stage"><Scene/></div>
      <Controls/>
    </div>
  </main>
}
