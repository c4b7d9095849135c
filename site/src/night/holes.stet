// The holes that a person makes and patches, and a weekend's tin. Those that open by themselves are
// in wear.stet.
part of night

// In a weekend, the patches in the tin, on the mattress and lost add up to three.
spec fn do_patches_add_up(inside: Air) -> Bool {
  on_mattress = inside.chambers.count(chamber => chamber.seal == :patched)
  patches_in_tin(inside) >= 0 and patches_in_tin(inside) + on_mattress + inside.patches_lost == 3
}

// Only patching takes from the tin, and nothing puts a patch back.
spec fn has_same_tin(before: Night, after: Night) -> Bool {
  patches_in_tin(after.bed.air) == patches_in_tin(before.bed.air)
}

// In free play, holes and patches last all night.
spec fn has_kept_seals_in_free_play(before: Night, after: Night) -> Bool {
  after.weekend is not none or has_same_seals(before.bed.air, after.bed.air)
}

// Between ticks, a person can change the mattress only with a pin or a patch.
spec fn has_same_mattress(before: Night, after: Night) -> Bool { identical(after.bed, before.bed) }

pub fn Night.prick(edit self, chamber: ChamberIndex) -> Bool {
  claim result == (old @bed.air.chambers[chamber].seal != :holed)
  claim is_resealed(old @bed.air, @bed.air, chamber, :holed)

  is_new = @bed.prick(chamber)
  if is_new { @note(:pricked(chamber)) }
  is_new
}

pub fn Night.patch(edit self, chamber: ChamberIndex) -> Bool {
  spec has_patch = (old @weekend) is none or patches_in_tin(old @bed.air) > 0
  claim result == (old @bed.air.chambers[chamber].seal == :holed and has_patch)
  claim patches_in_tin(@bed.air) == patches_in_tin(old @bed.air) - if result { 1 } else { 0 }
  claim if result { is_resealed(old @bed.air, @bed.air, chamber, :patched) }
  claim if not result { @bed.air == old @bed.air }

  // A new patch has yet to strain.
  claim if result { @strains[chamber] == 0 }

  if @weekend is not none and patches_in_tin(@bed.air) == 0 { return false }
  had_hole = @bed.patch(chamber)
  if had_hole {
    @strains[chamber] = 0
    @note(:patched(chamber))
  }

  had_hole
}
