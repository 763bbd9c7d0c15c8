// A way through the first five jobs that never folds the blade.
import ../jobs { Job }

pub type Move = slide_to(mark: Int) | move_to(x: F64, y: F64) | turn_over

// The moves that line the case up, from where the job before left it, and the mark that then puts
// the hook in the ring.
pub fn route_to(job: Job) -> (List<Move>, Int) {
  match job {
    :cat => ([:move_to(1.6, 0.7)], 1550)
    :moon => ([:slide_to(600), :move_to(1.25, 1.46), :turn_over], 950)
    :lampshade => ([:turn_over, :move_to(1.85, 1.55)], 1950)
    :teapot => ([:slide_to(1000), :move_to(2.75, 1.15)], 2000)
    :books => ([:slide_to(1000), :move_to(2.75, 2.1), :move_to(4.47, 2.1)], 2030)
    :cups => panic("the cups aren't poked")
  }
}
