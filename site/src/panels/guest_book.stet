import widgets/dialog
import ../hours { clock_text }
import ../picture/faces { Portrait }
import ../review { Review, remark }
import ../sleeper { Mood }

pub view GuestBook(reviews: [Review], on.close, on.restart) {
  <dialog.Dialog aria-label="The guest book" on.close={on.close()}>
    <h2>"Good morning! The reviews are in."</h2>
    if reviews.is_empty() { <p>"Nobody stayed in bed. The sofa gets five stars."</p> }
    <ul>
      for signed in reviews { <Signature signed={signed}/> }
    </ul>
    <footer>
      <button on.click={on.close()}>"Lie in"</button>
      <button class="primary" on.click={on.restart()}>"Stay another night"</button>
    </footer>
  </dialog.Dialog>
}

view Signature(signed: Review) {
  rating = signed.stars()

  <li>
    <Portrait guest={signed.guest} mood={mood_for(rating)}/>
    <div>
      <h3>
        {signed.guest.title}
        if rating is some(stars) {
          <span class="stars" role="img" aria-label="{stars} of 5 stars">
            "{"★".repeat(stars)}{"☆".repeat(5 - stars)}"
          </span>
        } else {
          " " <span class="unrated">"Too short a stay to rate"</span>
        }
      </h3>
      <q>{remark(signed.guest, rating)}</q>
      <small>{signed.summary()}</small>
      if signed.visit.left_at is some(time) {
        " " <small class="left">"Left at {clock_text(time)}."</small>
      }
    </div>
  </li>
}

table mood_for(stars: Int?) -> Mood {
  some(4..=5) => :asleep
  some(_)     => :sore
  none        => :startled
}
