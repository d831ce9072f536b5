// Offers to bring back a trail that was replaced or cut short.
import widgets/toasts
import ../limits { Bound }
import ../lost { Lost, is_lost_between }
import ../session
import ../trail { Trail }
import ../words

data Undo { earlier: Trail, notice: Text }

var undos_to_show = List<Undo>()

// A task shows the offer. If `session.make` started `show_undo` itself, other moves could be made
// while that waits, and the prover would refuse to say which calls were its own.
pub fn offer_undo(earlier: Trail, notice: Str) { @undos_to_show.push(Undo { earlier, notice }) }

task show_undos {
  loop {
    await until not @undos_to_show.is_empty()
    show_undo(@undos_to_show.remove(0))
  }
}

// The person may have gone on since, so undoing can be undone too.
action show_undo(undo: Undo) {
  overlap if running

  if await toasts.show_with_button(undo.notice, "Undo") { bring_back(undo.earlier) }
}

fn bring_back(earlier: Trail) {
  spec from = (old session.trail).here()
  claim session.replace_trail.calls.size == 1
  claim before session.replace_trail(next, notice) {
    next == earlier and any words.undone(_) returned worded { worded == notice }
  }

  // The notice is worded from just the holds that go, and the limits that go or loosen.
  claim before words.undone(lost) { is_lost_between(lost, from, earlier.here()) }

  // The harm: a hold or a limit is lost, and there's no notice to name it.
  claim offer_undo called
    or (from.held.is_empty() and every bound: Bound { from.limits.figure(bound) is none })
  claim before offer_undo(_, notice) {
    any words.undone(_) returned worded { worded == notice }
  }

  session.replace_trail(earlier, words.undone(Lost.between(session.trail.here(), earlier.here())))
}
