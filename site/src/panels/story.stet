import ../diary { Entry, sentence }
import ../hours { clock_text }

// The diary, with its newest entry first.
pub view Story(entries: [Entry]) {
  <section class="panel">
    <h2>"The night so far"</h2>
    <div role="log" aria-label="The night so far" tabindex="0">
      <ol>
        for index, entry in reverse entries key index {
          <li class.sore={entry.happening is :touched_floor(_, _)}>
            <time>"{clock_text(entry.time)} "</time>
            {sentence(entry.happening)}
          </li>
        }
      </ol>
    </div>
  </section>
}
