// A feature's limits, on a button that opens the fields to type them in.
import icons { Icon }
import widgets/menus
import widgets/toasts
import ../catalog
import ../laptop { Feature }
import ../limits { Bound, Limit }
import ../session
import ../typing
import ../words

pub view Limiter(feature: Feature) {
  live summary = words.limits_on(feature, session.here.limits)

  <div class="limiter" class.set={@summary is not none}>
    <menus.Popover
      class="small"
      aria-label="Limit {feature.name}"
      aria-describedby="limit-{feature.name}"
      popup_label="{words.title(feature)} limit"
    >
      view label() {
        if @summary is none { <Icon name={icons.plus}/> }
        <span id="limit-{feature.name}">{@summary else "Limit"}</span>
      }
      <Fields feature={feature}/>
    </menus.Popover>
  </div>
}

view Fields(feature: Feature) {
  // The screen has two fields, and confirming one mustn't lose what's been typed in the other.
  var unconfirmed = Set<Bound>()

  fn finish(bound: Bound) {
    _ = @unconfirmed.swap_remove(bound)
    if @unconfirmed.is_empty() { menus.close_popover() }
  }

  <div class="fields">
    for i, bound in limits.bounds_on(feature) key i {
      <Field
        bound={bound}
        is_first={i == 0}
        on.edit={_ = @unconfirmed.add(bound)}
        on.accept={finish(bound)}
      />
    }
    if feature == :speed {
      <dl class="scale">
        for use in words.Use.all {
          <dt>{use.title}</dt>
          <dd>{use.span()}</dd>
        }
      </dl>
    }
    <small class="muted">"Leave it empty for no limit."</small>
  </div>
}

fn as_typed(bound: Bound) -> Text {
  session.here.limits.figure(bound).map(figure => typing.write(bound.feature, figure)) else ""
}

// Sets the limit that was typed, or removes it if the field is empty, and gives a notice if it
// rules nothing out. Returns why the text was refused, if it was.
fn confirm(bound: Bound, text: Str) -> Text? {
  if text.is_blank() {
    session.make(:set_limit(bound, none))
    return none
  }

  figure = typing.read(bound.feature, text) else return words.how_to_type(bound.feature)
  limit = Limit { bound, figure }
  if not try_to_set(limit) {
    return words.too_tight(Limit { bound, figure: session.trail.tightest(bound, catalog.models) })
  }

  if rules_nothing_out(limit) { toasts.show(words.too_loose(limit)) }
  none
}

// Returns false if nothing in the running meets the limit. A move that can't be made changes
// nothing, so the stop has the limit just when it was accepted.
fn try_to_set(limit: Limit) -> Bool {
  session.make(:set_limit(limit.bound, limit.figure))
  session.here.limits.get(limit.bound) == limit
}

// Such a figure may have been meant in another unit, as 1 for 1 TB is.
fn rules_nothing_out(limit: Limit) -> Bool { catalog.models.all(model => limit.is_met(model)) }

view Field(bound: Bound, is_first: Bool, on.edit, on.accept) {
  var text = as_typed(bound)
  var refusal: Text? = none

  // A shortcut can step to another stop while this is open.
  task follow_limit {
    restart on session.here.limits.figure(bound)

    @text = as_typed(bound)
  }

  task drop_old_refusal {
    restart on session.trail

    @refusal = none
  }

  <form
    on.submit={
      @refusal = confirm(bound, @text)
      if @refusal is none { on.accept() }
    }
  >
    <label>
      {words.field_label(bound)}
      <input
        inputmode="decimal"
        autocomplete="off"
        autofocus={is_first}
        aria-invalid={@refusal is not none}
        aria-describedby="refusal-{bound.name}"
        value={edit @text}
        on.input={on.edit()}
      />
    </label>
    <button class="primary" aria-label="Set {words.field_label(bound)}">"Set"</button>
    <p class="refusal loss" id="refusal-{bound.name}" role="alert">{@refusal else ""}</p>
  </form>
}
