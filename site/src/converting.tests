// Turns the plain version's values into real ones. This isn't in plain.tests, which may call none
// of the real code.
import ./limits { Limits }
import ./plain { Snapshot }
import ./trail { Stop }

pub fn as_stop(snapshot: Snapshot) -> Stop {
  var set = Limits()
  for bound, figure in snapshot.limits { set = set.changed(bound, figure) }
  Stop { model: snapshot.model, request: snapshot.request, held: snapshot.holds(), limits: set }
}
