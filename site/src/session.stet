// The page's state, which is one trail and what follows from it.
import ./catalog
import ./trail { Move, Trail }

pub var trail = Trail(catalog.most_typical)

pub live here = @trail.here()
pub live current = @here.model
pub live previous = @trail.stops.get(@trail.position - 1)?.model
pub live candidates = @trail.candidates(catalog.models)

pub fn make(move: Move) { _ = @trail.make(move, catalog.models) }

pub fn step_by(stops: Int) { make(:step_to(@trail.position + stops)) }

// This is for controls that are far enough down the page for the model to be out of sight.
pub fn make_and_show(move: Move) {
  make(move)
  Window.focus("current")
  Window.scroll_to("top")
}
