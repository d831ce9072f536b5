// The trail's models side by side, with a column for each stop.
import fields
import icons { Icon }
import extra/data_table
import ../laptop { Feature }
import ../session
import ../trail { Stop }
import ../words
import ./portrait { Thumbnail }

// Two stops fit beside the labels on a phone. A column grows to twice this if there's room.
const column_pixels = 130
const label_pixels = 70

data Line { feature: Feature }
Line is fields.Fields

pub view Comparison() {
  <section class="part comparison" aria-labelledby="comparison-title">
    <hgroup>
      <h2 id="comparison-title">"Side by side"</h2>
      <p>"Every stop on your trail, measured against the one that you're on."</p>
    </hgroup>
    if session.trail.stops.size == 1 {
      <p class="notice">"Ask for something, and the models will line up here."</p>
    } else {
      <StopsTable/>
    }
  </section>
}

view StopsTable() {
  live stops = session.trail.stops
  live lines = Feature.all.map(feature => Line { feature })
  live table = data_table.table(@lines, line => "{line.feature.name}", columns_for(@stops))

  task follow_present_stop {
    restart on session.trail.position

    await next_draw()
    Window.scroll("comparison", session.trail.position * column_pixels, 0)
  }

  <div class="panel" style.max-width="{label_pixels + @stops.size * column_pixels * 2}px">
    <data_table.Table
      id="comparison"
      table={@table}
      label="Side by side"
      cards={false}
      class="pin-first"
    >
      view header(index, _column) {
        <th scope="col" style.width="{if index == 0 { label_pixels } else { column_pixels }}px">
          if @stops.get(index - 1) is some(stop) {
            <Heading stop={stop} position={index - 1}/>
          } else {
            <span class="sr-only">"Feature"</span>
          }
        </th>
      }
      view cell(line, field) {
        if field.to_int() is some(position) and @stops.get(position) is some(stop) {
          <Entry stop={stop} feature={line.feature}/>
        } else {
          {words.title(line.feature)}
        }
      }
    </data_table.Table>
  </div>
}

// A stop's column is named by its position on the trail.
fn columns_for(stops: [Stop]) -> List<data_table.Column> {
  var columns: List<data_table.Column> = [
    data_table.column("feature", "Feature", sortable: false, width: label_pixels),
  ]
  for position, stop in stops {
    columns.push(
      data_table.column(
        "{position}",
        stop.model.name,
        width: column_pixels,
        cell_class: "wrap",
        has_data: false,
      )
    )
  }

  columns
}

view Heading(stop: Stop, position: Int) {
  <button
    class="plain heading"
    class.present={position == session.trail.position}
    aria-label="Return to {stop.model.name}"
    on.click={session.make_and_show(:step_to(position))}
  >
    <Thumbnail model={stop.model}/>
    <b>{stop.model.name}</b>
    <small>{words.arrival(position, stop.request)}</small>
  </button>
}

view Entry(stop: Stop, feature: Feature) {
  <div class="entry" class.present={stop.model == session.current}>
    <b>
      {words.figure(stop.model, feature)}
      if stop.held.has(feature) {
        <span role="img" aria-label="held"><Icon name={icons.lock}/></span>
      }
    </b>
    if stop.model != session.current {
      <small
        class.gain={stop.model.beats(session.current, feature)}
        class.loss={session.current.beats(stop.model, feature)}
      >
        {words.change(session.current, stop.model, feature)}
      </small>
    }
  </div>
}
