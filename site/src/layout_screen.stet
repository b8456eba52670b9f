// Where a manager lays out the field. The map follows the form before it's saved.
import drafts
import editing { Draft }
import locale
import text_search
import widgets/combobox
import widgets/toasts
import ../../share/board { Board }
import ../../share/field { Field, Meters, Plot }
import ../../src/farm
import ../../src/trials
import ./field_map { FieldMap, Key, Tile }
import ./frame { Input, Shell }
import ./status { RiskWarning }

view LayoutScreen() at "/layout" in Shell {
  live board = await Server.trials.board()
  live zones = await Server.farm.time_zones()
  var draft = Draft.of(@board.field)
  live shown = @draft.value() else @board.field

  fn toggle(plot: Plot) {
    closed = @draft.closed.value() else []
    @draft.closed.set(
      if closed.has(plot) { closed.filter(it => it != plot) } else { closed + [plot] }
    )
  }

  <title>"Field layout"</title>
  <header>
    <hgroup>
      <h1>"Field layout"</h1>
      <p>"Pollen distance is measured between the nearest edges of two plots."</p>
    </hgroup>
  </header>
  <form
    class="two-panes"
    edits={edit @draft}
    key={1}
    on.submit={
      await Server.farm.set_layout(form)
      toasts.show("The layout is saved.", kind: :success)
    }
  >
    <div class="card stack">
      <drafts.Autosave name="layout"/>
      <div class="pair">
        <Input label="Columns" type="number" value={edit @draft.columns} required/>
        <Input label="Rows" type="number" value={edit @draft.rows} required/>
        <Input label="Plot width (m)" inputmode="decimal" value={edit @draft.plot_width} required/>
        <Input
          label="Plot length (m)"
          inputmode="decimal"
          value={edit @draft.plot_length}
          required
        />
      </div>
      <Input label="Paths between (m)" inputmode="decimal" value={edit @draft.path_width} required/>
      <ZoneField zone={edit @draft.time_zone} zones={@zones}/>
      <RiskWarning before={@board} after={Board { ..@board, field: @shown }}/>
      <button class="primary">"Save the layout"</button>
    </div>
    <div class="stack">
      <div class="row">
        <strong>{size_text(@shown)}</strong>
        <span class="muted end">"Press a plot to close it to booking, or to open it again."</span>
      </div>
      <FieldMap field={@shown} tiles={tiles(@shown)} label="Plots" on.pick={toggle(value)}>
        <Key look={:free} label="Open"/>
      </FieldMap>
    </div>
  </form>
}

view ZoneField(edit zone: Draft<Text>, zones: [Text]) {
  live matches = zones.filter(name => text_search.contains(name, @zone.text()))

  <label>
    "Time zone"
    <combobox.Combobox
      text={@zone.text()}
      options={@matches[..min(8, @matches.size)]}
      on.input={@zone.set(value)}
      on.pick={@zone.set(value)}
    >
      view row(name) { {name} }
    </combobox.Combobox>
    <small>"This decides what day it is at the farm."</small>
  </label>
}

fn tiles(field: Field) -> List<Tile> {
  field.plots().map(plot => if field.is_open(plot) {
    Tile { plot, look: :free, description: "open" }
  } else {
    Tile { plot, look: :closed, description: "closed" }
  })
}

fn size_text(field: Field) -> Text {
  open_plots = field.plots().count(plot => field.is_open(plot))
  width = side_text(field.columns, field.plot_width, field.path_width)
  length = side_text(field.rows, field.plot_length, field.path_width)
  "{open_plots.with_noun("open plot", "open plots")} on {width} × {length}"
}

fn side_text(plots: Int, side: Meters, path: Meters) -> Text {
  "{locale.number(side * plots + path * (plots - 1))} m"
}
