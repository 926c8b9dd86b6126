// The account of the water in one bottle. Every change to it is made here.
must only panic explicitly

import ./volumes { Amount, Volume }

// Of what was `kept`, some has been `used` by tests, and some `lost` by spilling or discarding it.
// What's `promised` is still in the bottle. `was_released` says that a promise has been taken back,
// which leaves no other trace here.
pub data Contents {
  kept: Volume,
  promised: Amount = 0,
  used: Amount = 0,
  lost: Amount = 0,
  was_released: Bool = false,
} where promised <= kept - used - lost

pub fn Contents.was_ever_promised(self) -> Bool { @promised > 0 or @used > 0 or @was_released }

pub fn Contents.left(self) -> Amount {
  claim @promised <= result <= @kept

  @kept - @used - @lost
}

pub fn Contents.free(self) -> Amount {
  claim result + @promised + @used + @lost == @kept

  @left() - @promised
}

pub fn Contents.promising(self, volume: Volume) -> Contents {
  proved require volume <= @free()
  claim result.free() == @free() - volume and result.left() == @left() and result.used == @used

  Contents { ..self, promised: @promised + volume }
}

pub fn Contents.releasing(self, volume: Volume) -> Contents {
  require volume <= @promised
  claim result.free() == @free() + volume and result.left() == @left() and result.used == @used

  Contents { ..self, promised: @promised - volume, was_released: true }
}

// Takes out water that was promised, so what's free for others doesn't change.
pub fn Contents.using(self, volume: Volume) -> Contents {
  require volume <= @promised
  claim result.free() == @free() and result.left() == @left() - volume

  Contents { ..self, promised: @promised - volume, used: @used + volume }
}

// Records what's really in the bottle, as after a spill. The difference counts as lost.
pub fn Contents.measured(self, left: Amount) -> Contents {
  proved require @promised <= left <= @kept - @used
  claim result.left() == left and result.promised == @promised and result.used == @used

  Contents { ..self, lost: @kept - @used - left }
}

// Mends a mistake in the volume that was logged.
pub fn Contents.relogged(self, kept: Volume) -> Contents {
  proved require @promised + @used + @lost <= kept

  Contents { ..self, kept }
}
