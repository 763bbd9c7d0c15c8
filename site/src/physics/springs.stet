// Finds where a set of springs comes to balance. Steel is far too stiff to step forward by its
// forces, so every step solves for all of the positions at once. Each spring only touches a few
// neighboring unknowns, which makes the matrix a narrow band that's solved in linear time.

// The most unknowns that one spring can span.
const reach = 6

// Row `i` of the symmetric matrix is kept from its diagonal on, at `band[i * reach..]`.
pub type Springs { band: List<F64>, forces: List<F64> }

pub fn Springs.new(unknowns: Size) -> Springs {
  Springs { band: List.filled(unknowns * reach, 0.0), forces: List.filled(unknowns, 0.0) }
}

// Adds a spring on some quantity, such as a length or an angle. `slopes` says how that changes with
// each unknown from `first` on, and `force` is how hard the spring is now pushing it to grow.
pub fn Springs.add(edit self, first: Int, slopes: [F64], force: F64, stiffness: F64) {
  require slopes.size <= reach

  for i, slope in slopes {
    @forces[first + i] += force * slope
    row = (first + i) * reach - i
    for j in i..slopes.size { @band[row + j] += stiffness * slope * slopes[j] }
  }
}

// How far each unknown has to move. Each needs some spring of its own, such as its inertia.
pub fn Springs.balance(take self) -> List<F64> {
  size = @forces.size
  for i in 0..size {
    width = min(reach, size - i)
    for j in 1..width {
      share = @band[i * reach + j] / @band[i * reach]
      @forces[i + j] -= share * @forces[i]
      for k in j..width {
        @band[(i + j) * reach + k - j] -= share * @band[i * reach + k]
      }
    }
  }

  for i in reverse 0..size {
    for j in 1..min(reach, size - i) { @forces[i] -= @band[i * reach + j] * @forces[i + j] }
    @forces[i] /= @band[i * reach]
  }

  @forces
}
