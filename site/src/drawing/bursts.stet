// The comic-book word and sparks that go with a noise.
import browser
import math { tau }
import ../noises { Kind, Noise, lifetime_seconds }
import ../vector { Vector }
import ./brush { Brush }

table caption(kind: Kind) -> (Str, Str) {
  :snap            => ("SNAP!", "#9fe6ff")
  :pop             => ("pop", "#ffdc55")
  :clack           => ("CLACK!", "#ffffff")
  :click           => ("click", "#beffc8")
  :won(:cat)       => ("BOOP!", "#ff5fc8")
  :won(:moon)      => ("BOING!", "#ff5fc8")
  :won(:lampshade) => ("TINK!", "#ff5fc8")
  :won(:teapot)    => ("CLINK!", "#ff5fc8")
  :won(:books)     => ("THUD!", "#ff5fc8")
  :won(:cups)      => ("STRIKE!", "#ff5fc8")
}

pub fn draw(brush: Brush, noise: Noise) {
  (word, color) = caption(noise.kind)
  progress = noise.age / lifetime_seconds
  spread = 1.0 - (1.0 - progress).powi(5)
  brush.placed(noise.at, 0.12, () => {
    brush.pen.global_alpha = 1.0 - progress.powi(3)

    // A pop can come right after a snap, so its word goes underneath.
    height = if noise.kind == :pop { 0.06 } else { 0.16 }
    brush.write(color, word, Vector(0.26, height) * spread, 0.04 + 0.06 * spread)
    if progress < 0.4 {
      for spark in 0..9 {
        ray = Vector.at_angle(F64(spark) * tau / 9.0)
        brush.line(color, [ray * (0.04 + 0.35 * progress), ray * (0.06 + 0.13 * spread)], 0.007)
      }
    }
  })
}
