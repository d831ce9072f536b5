// A card for each of the common tradeoffs.
import ../requests { Request }
import ../session
import ../tradeoffs { Pattern }
import ../words
import ./drawbacks { Drawbacks }
import ./portrait { Thumbnail }

pub view Deals() {
  live patterns = tradeoffs.common(session.current, session.candidates)

  <section class="part" aria-labelledby="deals-title">
    <hgroup>
      <h2 id="deals-title">"Or make a trade"</h2>
      <p>"These tradeoffs are common among the models that are still in the running."</p>
    </hgroup>
    if @patterns.is_empty() {
      <p class="notice">"The models that are left have no tradeoff in common."</p>
    }
    <div class="deals">
      for i, pattern in @patterns key i {
        <Deal pattern={pattern} position={i} earlier={@patterns[..i]}/>
      }
    </div>
  </section>
}

view Deal(pattern: Pattern, position: Int, earlier: [Pattern]) {
  live tradeoff = pattern.tradeoff
  live request = Request.trade(@tradeoff)
  live offer = @request.offer(session.current, session.candidates)

  <button
    class="deal"
    aria-label={words.asked(@request)}
    aria-describedby="deal-{position}"
    on.click={session.make_and_show(:ask(@request))}
  >
    <strong>
      <span class="gain">"{words.gains(@tradeoff)}, "</span>
      <span class="loss">"but {words.loss(@tradeoff.loss)}"</span>
    </strong>
    <span class="details" id="deal-{position}">
      <span class="share">
        <span class="bar">
          <span style.width="{pattern.payers * 100 / pattern.gainers}%"></span>
        </span>
        {words.share(pattern)}
      </span>
      if @offer is some(offer) {
        <span class="closest">
          <Thumbnail model={offer.model}/>
          <b>{offer.model.name}</b>
          <small class="gain">
            {@tradeoff.gains
              .map(gain => words.change(session.current, offer.model, gain))
              .join(", ")}
          </small>
          if tradeoffs.leading_to(offer.model, earlier, session.current, session.candidates)
              is some(first) {
            <small class="same">"Leads to the same model as “{words.asked(:trade(first))}”"</small>
          }
        </span>
        <Drawbacks offer={offer}/>
      }
    </span>
  </button>
}
