// The reel keeps count of the tape's marks, which are a millimeter apart.

pub const full_tape = 5000

// No other file can write these counts, so `turn` is the only way for a mark to pass the mouth.
pub type Reel { pub readonly outside: Int, pub readonly wound: Int }
  claim @outside + @wound == full_tape
  claim @outside >= 0 and @wound >= 0

pub fn Reel.new() -> Reel {
  claim result.outside == 0

  Reel { outside: 0, wound: full_tape }
}

// Pays out that many marks, or winds them in if the number is negative. It stops at either end.
pub fn Reel.turn(edit self, marks: Int) {
  claim @outside == max(0, min(old @outside + marks, full_tape))

  moved = marks.clamp(-@outside, @wound)
  @outside += moved
  @wound -= moved
}
