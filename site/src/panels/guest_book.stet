import widgets/dialog
import ../hours { clock_text }
import ../night { Night }
import ../picture/faces { Portrait }
import ../review { Review }
import ../sleeper { Mood }
import ../weekend { Day, most_stars }

// Which kind of morning it is decides both the book's buttons and whether it has a verdict.
type Morning = free_play | mid_weekend(tomorrow: Day) | end_of_weekend

fn morning_after(ended: Night) -> Morning {
  current = ended.weekend else return :free_play
  if current.day.next() is some(tomorrow) { :mid_weekend(tomorrow) } else { :end_of_weekend }
}

pub view GuestBook(ended: Night, on.close, on.restart, on.go_on, on.top_up, on.next_weekend) {
  morning = morning_after(ended)

  <dialog.Dialog aria-label="The guest book" on.close={on.close()}>
    <h2>"Good morning! The reviews are in."</h2>
    if morning == :end_of_weekend { <Verdict stars_by_day={ended.stars_by_day()}/> }
    if ended.reviews.is_empty() { <p>"Nobody stayed in bed. The sofa gets five stars."</p> }
    <ul>
      for signed in ended.reviews { <Signature signed={signed}/> }
    </ul>
    <footer>
      <button on.click={on.close()}>"Lie in"</button>
      match morning {
        :free_play => <button class="primary" on.click={on.restart()}>"Stay another night"</button>
        :mid_weekend(tomorrow) => {
          <button on.click={on.go_on()}>"On to {tomorrow.title}"</button>
          <button class="primary" on.click={on.top_up()}>"Top up and go on"</button>
        }
        :end_of_weekend => {
          <button on.click={on.restart()}>"Try again"</button>
          <button class="primary" on.click={on.next_weekend()}>"Next weekend"</button>
        }
      }
    </footer>
  </dialog.Dialog>
}

view Verdict(stars_by_day: [Int]) {
  <section class="verdict" aria-label="The verdict">
    <strong>"{stars_by_day.sum()} of {most_stars} stars"</strong>
    for index, stars in stars_by_day key index {
      day = Day.all[index]
      <p>"{day.title} " <b>"{stars} of {day.most_stars()}"</b></p>
    }
  </section>
}

view Signature(signed: Review) {
  rating = signed.stars()

  <li>
    <Portrait
      guest={signed.guest}
      mood={if signed.is_sleepless() { :awake } else { mood_for(rating) }}
    />
    <div>
      <h3>
        {signed.guest.title}
        if rating is some(stars) {
          <span class="stars" role="img" aria-label="{stars} of 5 stars">
            "{"★".repeat(stars)}{"☆".repeat(5 - stars)}"
          </span>
        } else {
          " " <span class="unrated">"Too short a stay to rate"</span>
        }
      </h3>
      <q>{signed.quote()}</q>
      <small>{signed.summary()}</small>
      if signed.time_awake() is some(line) { " " <small class="lost-sleep">{line}</small> }
      if signed.visit.left_at is some(time) {
        " " <small class="left">"Left at {clock_text(time)}."</small>
      }
    </div>
  </li>
}

table mood_for(stars: Int?) -> Mood {
  some(4..=5) => :asleep
  some(_)     => :sore
  none        => :startled
}
