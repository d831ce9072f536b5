import widgets/toasts
import ./catalog
import ./links
import ./session
import ./session/starting_over
import ./session/undo
import ./trail { Trail }
import ./views/cards { TradeCards }
import ./views/comparison { Comparison }
import ./views/footsteps { Footsteps }
import ./views/keys { HoldPrompt, KeysHelp }
import ./views/limiter
import ./views/remaining { Remaining }
import ./views/stage { Stage }
import ./views/toolbar { CopyLink, StartOver }
import ./views/wishes { Wishes }
import ./words

// Whichever control makes a move, it's made with the whole catalog.
claim before Trail.make(_, _, models) { models == catalog.models }

// No control goes around `session.make`, and so around its claims.
claim never uses Trail.make except [session.make, links.read]

// Nor does any go around the claims of starting over, Clear everything and Undo.
claim never uses session.replace_trail except [
  starting_over.start_over,
  starting_over.clear_everything,
  undo.bring_back,
]

// Undo is offered only where a claim says which trail it has.
claim never uses undo.offer_undo except [session.make, session.replace_trail]

// Only confirming a field says that a limit rules nothing out.
claim never uses words.too_loose except [limiter.confirm]

view Page() {
  <main id="top" on.keydown={keys.press(event)}>
    <header>
      <hgroup>
        <h1>"Like this, but " <em>"lighter"</em></h1>
        <p>"Say what's wrong with this laptop, and see what it costs to put it right."</p>
      </hgroup>
      <div class="row"><StartOver/><CopyLink/><KeysHelp/></div>
    </header>
    <Footsteps/>
    <div class="counter">
      <Stage/>
      <Wishes/>
    </div>
    <TradeCards/>
    <Comparison/>
    <Remaining/>
    <HoldPrompt/>
    <toasts.ToastList/>
  </main>
}
