// What the hint says during a round.
import ./jobs { Job, Lapse }
import ./physics/cups { Cups }
import ./physics/tape { Tape }
import ./round { Round }

pub fn hint(job: Job, round: Round, tape: Tape, pyramid: Cups) -> Str {
  if job == :cups { return run_hint(round, tape, pyramid) }
  lapse = job.lapse(tape) else return "Hold it there…"
  if lapse == :out_of_ring and not tape.is_held {
    return "Drag to pick the case up, or press Fetch it."
  }

  poke_hint(lapse)
}

table poke_hint(lapse: Lapse) -> Str {
  :out_of_ring  => "From behind the chalk line, hold the hook in the pink ring for a second."
  :over_line    => "The case is over the line. Move it back, and feed out more."
  :pinched      => "The blade is pinched. Let go of it."
  :hooked       => "The blade is hooked. Press Unhook."
  :folded       => "The blade is folded. Wind in until it pops straight."
  :touching     => "The blade is touching something. Lift it clear."
  :right_way_up => "The blade has to be upside down. Press Turn over."
}

fn run_hint(round: Round, tape: Tape, pyramid: Cups) -> Str {
  if not tape.is_held {
    if round.is_fair_run and not pyramid.is_toppled {
      "There it goes! If it misses, press Fetch it and try again."
    } else {
      "That run doesn't count. Press Fetch it, and start from behind the line."
    }
  } else if not tape.grip.is_hooking() {
    if pyramid.is_toppled {
      "From behind the chalk line, press Hook on to stack the cups, and then Release."
    } else {
      "From behind the chalk line, press Hook on and then Release."
    }
  } else if Job.cups.is_behind_line(tape.mouth()) {
    "Press Release, and send the case into the cups."
  } else {
    "The case is over the line. Back away before you press Release."
  }
}
