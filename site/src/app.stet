import widgets/toasts
import ./views/comparison { Comparison }
import ./views/deals { Deals }
import ./views/footsteps { Footsteps }
import ./views/remaining { Remaining }
import ./views/stage { Stage }
import ./views/toolbar { CopyLink, StartOver }
import ./views/wishes { Wishes }

view Page() {
  <main id="top">
    <header>
      <hgroup>
        <h1>"Like this, but " <em>"lighter"</em></h1>
        <p>"Say what's wrong with this laptop, and see what it costs to put it right."</p>
      </hgroup>
      <div class="row"><StartOver/><CopyLink/></div>
    </header>
    <Footsteps/>
    <div class="counter">
      <Stage/>
      <Wishes/>
    </div>
    <Deals/>
    <Comparison/>
    <Remaining/>
    <toasts.ToastList/>
  </main>
}
