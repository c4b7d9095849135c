import test_tabs { BrowserTab, css, wait }
import ../helpers { diary_lines, numbers_in, open_page, spot_of }

with test_tabs

// Each part of a figure that shows which way it faces, and how far it's moved for facing right.
table facing_parts(guest: Guest) -> List<(Str, F64)> {
  :gus     => [(".head", 13.0), (".features", 8.0), (".foot:first-child", 26.0), (".mirrored", 1.0)]
  :mabel   => [(".head", 13.0), (".features", 7.0), (".foot:last-child", 26.0)]
  :pip     => [(".head", 13.0), (".features", 5.0), (".foot:first-child", 26.0)]
  :biscuit => [(".head", 13.0), (".features", 5.0), (".mirrored", 1.0)]
}

fn expect_drawn_after(tab: BrowserTab, guest: Guest, turns: Int) {
  first = if guest is :gus | :pip { -1.0 } else { 1.0 }
  direction = if turns % 2 == 0 { first } else { -first }
  for (part, amount) in facing_parts(guest) {
    expect numbers_in(tab, "#{guest.name} {part}", "transform")[0] == direction * amount
  }

  // Rolling tips the head and feet too, but never back to upright.
  expect drawn_tilt(tab, guest, ".head") * direction > 4.0
  if guest != :biscuit {
    expect drawn_tilt(tab, guest, ".foot:first-child") * direction > 8.0
  }

  // A pillow, or the dog's body, tips the furthest.
  tipped = if guest == :biscuit { ".body" } else { ".pillow" }
  expect drawn_tilt(tab, guest, tipped).abs() < 45.0
}

// What has been seen of a guest so far.
data Watched { guest: Guest, turns: Int = 0, frames_of_swing: Int = 0 }

test "as a couple rolls into the middle, the picture turns them just when the diary does" {
  set_time_limit(120s)
  tab = open_page()
  couple = each([Guest.gus, :mabel], [:pip, :biscuit])
  if couple[0] == :pip {
    for guest in Guest.all { tab.click(guest.title) }
  }

  tab.click("Hurry")
  var watched = couple.map(guest => Watched { guest })
  while watched.any(seen => seen.turns < 2 or seen.frames_of_swing > 0) {
    wait(200ms)
    expect tab.texts(css("#time")) != ["7:00 am"]
    lines = diary_lines(tab)
    for edit seen in watched {
      turns = lines.count(line => line.ends_with("{seen.guest.title} turns over."))
      seen.frames_of_swing = if turns > seen.turns { 4 } else { max(seen.frames_of_swing - 1, 0) }
      seen.turns = turns
      if seen.frames_of_swing == 0 { expect_drawn_after(tab, seen.guest, turns) }
    }
  }
}

// How far a part is tilted on the screen, in degrees, counting the groups that it's drawn in.
fn drawn_tilt(tab: BrowserTab, guest: Guest, part: Str) -> F64 {
  expect tab.count(css("#{guest.name} {part}")) == 1
  var degrees = 0.0
  for selector in [part, "g:has(> {part})", "g:has(> g > {part})"] {
    target = css("#{guest.name} {selector}")
    if tab.count(target) == 0 { continue }
    transform = tab.attribute(target, "transform") else continue
    angle = transform.cut_text("rotate(").1 else continue
    degrees += angle.cut(')').0.to_float() else panic("that isn't an angle")
  }

  degrees
}

test "Mabel has rolled into the middle by half past one, but still lies on her right side" {
  set_time_limit(120s)
  tab = open_page()
  tab.click("Hurry")
  wait(14s)
  expect spot_of(tab, "mabel").0 < 720.0 and not tab.has_text(css("[role=log]"), "Mabel")
  expect drawn_tilt(tab, :mabel, ".head") > 0.0
  expect drawn_tilt(tab, :mabel, ".foot:last-child") > 0.0
}
