import widgets/dialog
import ../picture/faces { Portrait }
import ../review { Review, remark }

pub view GuestBook(reviews: [Review], on.close, on.restart) {
  <dialog.Dialog aria-label="The guest book" on.close={on.close()}>
    <h2>"Good morning! The reviews are in."</h2>
    if reviews.is_empty() { <p>"Nobody stayed in bed. The sofa gets five stars."</p> }
    <ul>
      for signed in reviews { <Signature signed={signed}/> }
    </ul>
    <footer>
      <button on.click={on.close()}>"Lie in"</button>
      <button class="primary" on.click={on.restart()}>"Stay another night"</button>
    </footer>
  </dialog.Dialog>
}

view Signature(signed: Review) {
  stars = signed.stars()

  <li>
    <Portrait guest={signed.guest} mood={if stars >= 4 { :asleep } else { :sore }}/>
    <div>
      <h3>
        {signed.guest.title}
        <span class="stars" role="img" aria-label="{stars} of 5 stars">
          "{"★".repeat(stars)}{"☆".repeat(5 - stars)}"
        </span>
      </h3>
      <q>{remark(signed.guest, stars)}</q>
      <small>{signed.summary()}</small>
    </div>
  </li>
}
