import ../requests { Offer }
import ../session
import ../words

// What must be given up to take an offer.
pub view Drawbacks(offer: Offer) {
  <span class="drawbacks">
    if offer.drawbacks.is_empty() { <span class="drawback free">"Nothing to give up"</span> }
    for drawback in offer.drawbacks {
      <span class="drawback" class.unavoidable={drawback.is_unavoidable}>
        {words.change(session.current, offer.model, drawback.feature)}
      </span>
      if drawback.is_unavoidable { <span class="sr-only">"(unavoidable)"</span> }
    }
  </span>
}

pub view DrawbackLegend() {
  <p class="legend">
    <span><span class="swatch"></span>"Another match would avoid this"</span>
    <span><span class="swatch unavoidable"></span>"Every match is worse on this"</span>
  </p>
}
