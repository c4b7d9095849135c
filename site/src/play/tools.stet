// The three tools, and what each does to the mattress.
part of play

pub table Tool | label: Str | hint: Str {
  hand         | "Hand"     | "Press the mattress, or drag a sleeper."
  pin          | "Pin"      | "Pick a chamber to prick."
  patch        | "Patch"    | "Pick a hissing chamber to patch."
}

pub var tool = Tool.hand

pub fn choose(chosen: Tool) { @tool = chosen }

pub fn touch_mattress(pointer: Pointer, x: F64) {
  chamber = chamber_at(x)
  match @tool {
    :hand => if take_hold(pointer) { @tonight.press(x) }
    :pin => if not @tonight.prick(chamber) {
      notices.show("Chamber {chamber + 1} has a hole already.")
    }
    :patch => if not @tonight.patch(chamber) {
      has_hole = @tonight.bed.air.chambers[chamber].seal == :holed
      notices.show(
        if has_hole { "The tin is empty." } else { "Chamber {chamber + 1} has no hole to patch." }
      )
    }
  }
}
