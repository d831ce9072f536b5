// A card for each of the common tradeoffs.
import ../requests { Request }
import ../session
import ../tradeoffs { Card }
import ../words
import ./drawbacks { Drawbacks }
import ./portrait { Thumbnail }

pub view TradeCards() {
  live cards = tradeoffs.common(session.current, session.candidates)

  <section class="part" aria-labelledby="cards-title">
    <hgroup>
      <h2 id="cards-title">"Or make a trade"</h2>
      <p>"These tradeoffs are common among the models that are still in the running."</p>
    </hgroup>
    if @cards.is_empty() {
      <p class="notice">"The models that are left have no tradeoff in common."</p>
    }
    <div class="trade-cards">
      for i, card in @cards key i {
        <TradeCard card={card} position={i} earlier={@cards[..i]}/>
      }
    </div>
  </section>
}

view TradeCard(card: Card, position: Int, earlier: [Card]) {
  live tradeoff = card.tradeoff
  live request = Request.trade(@tradeoff)
  live offer = @request.offer(session.current, session.candidates)

  <button
    class="trade-card"
    aria-label={words.asked(@request)}
    aria-describedby="card-{position}"
    on.click={session.make_and_show(:ask(@request))}
  >
    <strong>
      <span class="gain">"{words.gains(@tradeoff)}, "</span>
      <span class="loss">"but {words.loss(@tradeoff.loss)}"</span>
    </strong>
    <span class="details" id="card-{position}">
      <span class="share">
        <span class="bar">
          <span style.width="{card.payers * 100 / card.gainers}%"></span>
        </span>
        {words.share(card)}
      </span>
      if @offer is some(offer) {
        <span class="closest">
          <Thumbnail model={offer.model}/>
          <b>{offer.model.name}</b>
          <small class="gain">
            {@tradeoff.gains
              .map(gain => words.change(session.current, offer.model, gain))
              .join(", ")}
          </small>
          if tradeoffs.leading_to(offer.model, earlier, session.current, session.candidates)
              is some(first) {
            <small class="same">"Leads to the same model as “{words.asked(:trade(first))}”"</small>
          }
        </span>
        <Drawbacks offer={offer}/>
      }
    </span>
  </button>
}
