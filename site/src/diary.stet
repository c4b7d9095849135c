// What happened during the night, and how to tell it.
import ./air { ChamberIndex }
import ./guest { Guest }
import ./hours { Time }

pub type Disturbance = pump | picking_up

pub type Happening =
  | lights_out
  | arrived(Guest)
  | left(Guest)
  | touched_floor(Guest, touch: Int)
  | turned_over(Guest)
  | woke(Guest, Disturbance)
  | pricked(ChamberIndex)
  | patched(ChamberIndex)
  | split(ChamberIndex)
  | peeled(ChamberIndex)
  | morning

pub data Entry { time: Time, happening: Happening }

pub table sentence(happening: Happening) -> Text {
  :lights_out                  => "Lights out."
  :arrived(guest)              => "{guest.title} flops onto the bed."
  :left(:biscuit)              => "Biscuit goes back to his basket."
  :left(guest)                 => "{guest.title} leaves for the sofa."
  :touched_floor(guest, touch) => "{guest.title}’s {sore_part(guest, touch)} finds the floor."
  :turned_over(guest)          => "{guest.title} turns over."
  :woke(guest, :pump)          => "The pump wakes {guest.title}."
  :woke(guest, :picking_up)    => "{guest.title} is picked up, and wakes."
  :pricked(chamber)            => "Chamber {chamber + 1} springs a leak."
  :patched(chamber)            => "Chamber {chamber + 1} is patched."
  :split(chamber)              => "A seam gives way in chamber {chamber + 1}."
  :peeled(chamber)             => "The patch peels off chamber {chamber + 1}."
  :morning                     => "“Did everyone sleep well?”"
}

// Each new position puts a different part underneath.
fn sore_part(guest: Guest, touch: Int) -> Str {
  parts = if guest == :biscuit {
    ["belly", "tail", "chin", "paw"]
  } else {
    ["hip", "shoulder", "elbow", "knee"]
  }

  parts[(touch - 1).floor_mod(parts.size)]
}
