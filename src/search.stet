// Solves a game and looks for its table.
import ./limits { Limits }
import ./outcomes { Outcomes }
import ./refine { OutOfRoom, Refined }
import ./rules { Rules }
import ./solver

// A finished search leaves the solver's bits behind, so its answers can only come from the table.
pub type Ending = finished(Refined) | unfinished(outcomes: Outcomes, stop: OutOfRoom)

pub spec fn Ending.is_for(self, game: Rules, limits: Limits) -> Bool {
  match self {
    :finished(refined) => refined.finished.game == game and refined.finished.limits == limits
    :unfinished(outcomes, _) => outcomes.game == game and outcomes.limits == limits
  }
}

pub fn Ending.limits(self) -> Limits {
  match self {
    :finished(refined) => refined.finished.limits
    :unfinished(outcomes, _) => outcomes.limits
  }
}

pub fn search(game: Rules, limits: Limits) -> Ending {
  claim result.is_for(game, limits)

  outcomes = solver.solve(game, limits)
  refined = refine.refine(outcomes) catch stop { return :unfinished(outcomes, stop) }
  :finished(refined)
}
