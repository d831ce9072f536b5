import ../requests { Offer }
import ../session
import ../words

// What must be given up to take an offer.
pub view Costs(offer: Offer) {
  <span class="costs">
    if offer.costs.is_empty() { <span class="cost free">"Nothing to give up"</span> }
    for cost in offer.costs {
      <span class="cost" class.unavoidable={cost.is_unavoidable}>
        {words.change(session.current, offer.model, cost.feature)}
      </span>
      if cost.is_unavoidable { <span class="sr-only">"(unavoidable)"</span> }
    }
  </span>
}

pub view CostLegend() {
  <p class="legend">
    <span><span class="swatch"></span>"Another match would avoid this"</span>
    <span><span class="swatch unavoidable"></span>"Every match is worse on this"</span>
  </p>
}
