// Long computations run on another thread, since probes have to stay on time while they do.
import cores
import tasks

// Fails if the request is canceled first, as when the recorder stops.
pub fn compute<R: Copy + Owned>(work: pure fn() -> R allowing tasks.Pauses) -> R {
  cores.compute(work) else fail NoAnswer {}
}
