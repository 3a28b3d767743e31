// The server, for scenes in which planning fails. It has a file of its own because only a function
// named `main` gets new default providers after a power cut.
import ./main as real
import ./planner

// While PLANNING is "fails", the workers' queue has no room. That stands in for a lack of memory,
// which a simulated server never has.
pub fn main() {
  real.serve(
    real.usual_config,
    if Env.get("PLANNING") == "fails" { 0 } else { planner.max_waiting },
  )
}
