import ../air { Air, pump_pressure }
import ../picture/shapes { units_per_dot }
import ../weekend { straining_pressure }

// The last line is counted from the chambers, and isn't worked out from the other two.
pub view Ledger(counted: Air, can_peel: Bool) {
  <section class="panel">
    <h2>"The air" <small>"in whole units"</small></h2>
    <dl>
      <div><dt>"Pumped in"</dt><dd id="pumped">{counted.pumped.with_commas()}</dd></div>
      <div><dt>"− Escaped"</dt><dd id="escaped">{counted.escaped.with_commas()}</dd></div>
      <div class="total">
        <dt>"= Inside"</dt><dd id="inside">{counted.inside().with_commas()}</dd>
      </div>
    </dl>
    <p class="scale">
      "Limp"
      <span>
        if can_peel {
          <b style.left="{100 * straining_pressure / pump_pressure}%">
            {straining_pressure.with_commas()}
          </b>
        }
      </span>
      "Hard"
    </p>
    <p>"Color shows pressure. A dot is {units_per_dot} units."</p>
  </section>
}
