// What a weekend's host needs to know.
import icons { Icon }
import ../night { Night }
import ../weekend { patches_in_tin, straining_pressure, tin_size }

// This lies over the top of the picture, so that starting a weekend moves nothing.
pub view Standing(tonight: Night) {
  current = tonight.weekend else return
  patches = patches_in_tin(tonight.bed.air)

  <section class="standing" aria-label="The weekend so far">
    <p id="day">"Weekend {current.number} · " <b>{current.day.title}</b></p>
    <p id="tin">
      for slot in 0..tin_size {
        <span class.used={slot >= patches}><Icon name={icons.bandage}/></span>
      }
      " {patches} in the tin"
    </p>
    <p id="score">{tonight.stars_by_day().sum().with_noun("star", "stars")}</p>
  </section>
}

pub view HowToHost() {
  <p class="panel how-to">
    <b>"Keep them off the floor for three nights. "</b>
    "Two seams go each night, and you have three patches. The pump wakes everyone, an hour awake "
    "costs a star, and a patch peels if its pressure stays above {straining_pressure.with_commas()}."
  </p>
}
