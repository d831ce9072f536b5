// The models that are still in the running.
import ./atlas { Atlas }

pub view Remaining() {
  <section class="part" aria-labelledby="remaining-title">
    <hgroup>
      <h2 id="remaining-title">"Still in the running"</h2>
      <p>
        "These are the models that you haven't been through, and that are no worse on anything you hold."
      </p>
    </hgroup>
    <div class="panel"><Atlas/></div>
  </section>
}
