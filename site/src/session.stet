// The page's state, which is one trail and what follows from it.
import router
import widgets/toasts
import ./catalog
import ./laptop { Laptop }
import ./links
import ./trail { Move, Trail }

pub var trail = linked_trail() else Trail(catalog.most_typical)

pub live here = @trail.here()
pub live current = @here.model
pub live previous = @trail.stops.get(@trail.position - 1)?.model
pub live candidates = @trail.candidates(catalog.models)

fn linked_trail() -> Trail? { links.read(try router.query("trail"), catalog.models) }

task report_damaged_link {
  if router.query("trail") is not none and linked_trail() is none {
    toasts.show("That link's trail couldn't be followed, so here's a fresh start.", kind: :warning)
  }
}

fn update_address() { router.replace("?trail={links.write(@trail)}") }

pub fn make(move: Move) {
  // It makes just the move that it's given, and the address follows.
  claim Trail.make.calls.size == 1
  claim before Trail.make(_, made, _) { made == move }
  claim after Trail.make(_, _, _) returned true { update_address called }

  if @trail.make(move, catalog.models) { update_address() }
}

pub fn step_by(stops: Int) { make(:step_to(@trail.position + stops)) }

// This is for controls that are far enough down the page for the model to be out of sight.
pub fn make_and_show(move: Move) {
  make(move)
  Window.focus("current")
  Window.scroll_to("top")
}

pub action start_over(first: Laptop) {
  overlap if running

  earlier = replace(edit @trail, Trail(first))
  update_address()
  if earlier.stops.size > 1 and await toasts.show_with_button("Your trail was cleared.", "Undo") {
    @trail = earlier
    update_address()
  }
}
