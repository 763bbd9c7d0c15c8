// The instruments under the room.
import ./rules/reel { Reel, full_tape }
import ./rules/weak_spot { WeakSpot }
import ./units { Units }

pub view MarksGauge(reel: Reel, units: Units) {
  live figures = units.readings(reel)

  <section class="gauge marks" aria-label="Marks">
    <p class="reading">
      <span id="outside">
        <strong>{@figures.0}</strong>{if units == :metric { " mm out" } else { " out" }}
      </span>
      <span id="wound"><strong>{@figures.1}</strong>" wound"</span>
    </p>
    <div class="bar">
      <div class="fill" style.width="{100.0 * F64(reel.outside) / F64(full_tape)}%"></div>
    </div>
  </section>
}

pub view BendGauge(spot: WeakSpot, uprightness: F64) {
  live limit = F64(spot.strength.limit)
  live depth = if spot.is_folded { 0.0 } else { 10.0 * uprightness }

  <section class="gauge bend" class.folded={spot.is_folded} aria-label="Bending">
    <svg viewBox="0 0 56 40" role="img" aria-label="The blade's cross section">
      <path d="M 8 {20.0 - 0.6 * @depth} q 20 {2.4 * @depth} 40 0"/>
    </svg>
    <p class="reading">
      <span id="load"><strong>"{spot.load}"</strong>" N·mm"</span>
      <span id="threshold">
        if spot.is_folded {
          "Straightens under {spot.strength.release}"
        } else {
          "Folds over {spot.strength.limit}"
        }
      </span>
    </p>
    <div class="bar">
      <div class="fill" style.width="{min(100.0 * F64(spot.load) / @limit, 100.0)}%"></div>
      if spot.is_folded {
        <div class="notch" style.left="{100.0 * F64(spot.strength.release) / @limit}%"></div>
      }
    </div>
  </section>
}
