// The models that are still in the running.
import widgets/tabs
import ./atlas { Atlas }
import ./listing { Listing }

table Form | title: Str {
  map      | "Map"
  list     | "List"
}

pub view Remaining() {
  var shown = Form.map

  <section class="part" aria-labelledby="remaining-title">
    <hgroup>
      <h2 id="remaining-title">"Still in the running"</h2>
      <p>
        "These are the models that you haven't been through, that meet your limits, and that are no worse on anything you hold."
      </p>
    </hgroup>
    <div class="panel">
      <tabs.Tabs
        id="forms"
        aria-label="Show as"
        items={Form.all}
        selected={@shown}
        on.select={@shown = value}
      >
        view label(choice) { {choice.title} }
      </tabs.Tabs>
      <tabs.Panel id="forms">
        match @shown {
          :map => <Atlas/>
          :list => <Listing/>
        }
      </tabs.Panel>
    </div>
  </section>
}
