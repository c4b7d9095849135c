// A notice says why a tool did nothing.

const showing_time = 5s

pub var newest: Text? = none

// This tells a new notice from one that had the same words.
pub var count = 0

pub action show(words: Text) {
  restart if running

  @newest = words
  @count += 1
  await sleep(showing_time)
  @newest = none
}
