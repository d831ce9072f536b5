// The model that's being looked at, on a kitchen scale, and how it differs from the one before.
import ../catalog
import ../laptop { Laptop }
import ../session
import ../standing
import ../words
import ./portrait { Portrait, scale_of }

pub view Stage() {
  <section aria-labelledby="current">
    <Scene model={session.current}/>
    <div class="caption" role="status">
      <p class="eyebrow">{words.kind_title(session.current.kind)}</p>
      <h2 id="current" tabindex="-1">{session.current.name}</h2>
      if session.previous is some(previous) {
        <Changes from={previous} to={session.current}/>
      } else {
        <p class="muted">
          "What's wrong with it? Press what you'd change, and you'll get the most similar model that's better on that point. Hold whatever you already like. Set a limit, such as a budget."
        </p>
      }
    </div>
    <Points model={session.current}/>
  </section>
}

view Points(model: Laptop) {
  live strong = standing.strongest(model, catalog.models)
  live weak = standing.weakest(model, catalog.models)

  <dl class="points">
    <dt class="eyebrow">"Strong point"</dt>
    <dd>"{words.title(@strong.feature)} beats {@strong.percent}% of models"</dd>
    <dt class="eyebrow">"Weak point"</dt>
    <dd>"{words.title(@weak.feature)} trails {@weak.percent}% of models"</dd>
  </dl>
}

pub view Changes(from: Laptop, to: Laptop) {
  <p class="muted">"Compared with the {from.name}:"</p>
  <ul class="changes">
    for feature in to.advantages(from) { <li class="gain">{words.change(from, to, feature)}</li> }
    for feature in from.advantages(to) { <li class="loss">{words.change(from, to, feature)}</li> }
  </ul>
}

view Scene(model: Laptop) {
  <svg
    class="scene"
    viewBox="-200 -228 400 306"
    role="img"
    aria-label="The {model.name} on a scale"
  >
    <rect class="table" x="-1000" y="62" width="2000" height="16"/>
    <Portrait model={model}/>
    <PriceTag model={model}/>
    <Scale model={model}/>
  </svg>
}

// It hangs from the top right corner of the lid.
view PriceTag(model: Laptop) {
  <g class="tag" style.translate="{68.0 * scale_of(model)}px {-106.0 * scale_of(model)}px">
    <g class="swing" key={model.id}>
      <path class="paper" d="M12 0L25 -14H80V14H25Z"/>
      <path class="string" d="M0 0H21"/>
      <circle cx="21" cy="0" r="2"/>
      <text x="52" y="5">{words.figure(model, :price)}</text>
    </g>
  </g>
}

// The needle turns through half a circle between 0 and 4 kg.
view Scale(model: Laptop) {
  <rect class="steel" x="-22" y="5" width="44" height="10"/>
  <rect class="steel" x="-125" y="0" width="250" height="6" rx="3"/>
  <path
    class="housing"
    d="M-84 13H84Q92 13 94 21L102 56Q103 64 95 64H-95Q-103 64 -102 56L-94 21Q-92 13 -84 13Z"
  />
  <g transform="translate(-50 53)">
    <path class="face" d="M-32 0A32 32 0 0 1 32 0V4H-32Z"/>
    for mark in 0..=8 {
      <path class="mark" d="M-29 0H-24" transform="rotate({F64(mark) * 22.5})"/>
    }
    <path class="needle" d="M0 0H-24" style.rotate="{model.grams * 180 / 4000}deg"/>
  </g>
  <rect class="face" x="-4" y="25" width="86" height="29" rx="5"/>
  <text class="reading" x="39" y="46">{words.figure(model, :weight)}</text>
}
