// The page's state, which is one trail and what follows from it.
import browser
import router
import widgets/toasts
import ./catalog
import ./laptop { Laptop }
import ./links
import ./trail { Move, Trail }

pub var trail = linked_trail() else Trail(catalog.most_typical)

pub live here = @trail.here()
pub live current = @here.model
pub live previous = @trail.stops.get(@trail.position - 1)?.model
pub live candidates = @trail.candidates(catalog.models)

fn linked_trail() -> Trail? { links.read(try router.query("trail"), catalog.models) }

task report_damaged_link {
  if router.query("trail") is not none and linked_trail() is none {
    toasts.show("That link's trail couldn't be followed, so here's a fresh start.", kind: :warning)
  }
}

fn update_address() { router.replace("?trail={links.write(@trail)}") }

// The address that the page was opened at may be a damaged one, so this writes it afresh.
pub fn link_to_share() -> Text {
  update_address()
  "{window.origin}{router.url}"
}

pub fn make(move: Move) {
  earlier = @trail
  apply(move)
  if move is :toggle_hold(_) and @trail.stops.size < earlier.stops.size {
    offer_undo(earlier, "The stops ahead were cleared.")
  }
}

// This is apart from `make` because these claims can't be proved of code that offers Undo.
fn apply(move: Move) {
  // It makes just the move that it's given, and the address follows.
  claim Trail.make.calls.size == 1
  claim before Trail.make(_, made, _) { made == move }
  claim after Trail.make(_, _, _) returned true { update_address called }

  if @trail.make(move, catalog.models) { update_address() }
}

pub fn step_by(stops: Int) { make(:step_to(@trail.position + stops)) }

// This is for controls that are far enough down the page for the model to be out of sight.
pub fn make_and_show(move: Move) {
  make(move)
  Window.focus("current")
  Window.scroll_to("top")
}

pub fn start_over(first: Laptop) { replace_trail(Trail(first), "Your trail was cleared.") }

fn replace_trail(take next: Trail, notice: Str) {
  earlier = replace(edit @trail, next)
  update_address()
  if earlier.stops.size > 1 or not earlier.here().held.is_empty() { offer_undo(earlier, notice) }
}

// The person may have gone on since, so undoing can be undone too.
action offer_undo(earlier: Trail, notice: Text) {
  overlap if running

  if await toasts.show_with_button(notice, "Undo") {
    replace_trail(earlier, "Your other trail is back.")
  }
}
