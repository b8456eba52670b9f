// The field seen from above, with a button for each plot. Each screen says how to draw the plots.
import icons { Icon }
import extra/data_table/cells { Cell }
import ../../share/crop { Color }
import ../../share/field { Field, Plot, column_letter }
import ../../share/flags { Flag }

pub type Look =
  | free
  | closed
  | booked
  | growing
  | flowering
  | resting
  | works  // The trial that's being planned could go here.
  | taken
  | pollen  // Pollen reaches it.
  | close_call

pub data Tile {
  plot: Plot,
  look: Look,
  description: Text,  // for its tooltip, and for a screen reader
  caption: Text = "",
  color: Color = :gold,
  is_chosen: Bool = false,
  flag: Flag? = none,
}

// `tiles` has one for each plot, a row at a time. `children` are the screen's keys, to which the
// map adds one for any closed plots.
pub view FieldMap(field: Field, tiles: [Tile], label: Str, on.pick: Plot, children: view()) {
  // The map is one stop for the Tab key, and the arrows move within it.
  var focused = Plot { row: 1, column: 1 }
  live tab_stop = if field.has(@focused) { @focused } else { Plot { row: 1, column: 1 } }

  fn move_focus(key: KeyEvent) {
    move = cells.move_for(key.key, is_jump: false, is_right_to_left: false) else return
    last = Cell { line: field.rows - 1, column: field.columns - 1 }
    next = Cell { line: @tab_stop.row - 1, column: @tab_stop.column - 1 }.after(move, last, 5)
    key.prevent_default()
    Window.focus("plot-{next.line + 1}-{next.column + 1}")
  }

  <div class="map-frame">
    <div
      class="map"
      role="group"
      aria-label={label}
      style.--columns={field.columns}
      style.--rows={field.rows}
      style.--shape={shape(field)}
      on.keydown={move_focus(event)}
    >
      <span></span>
      for column in 1..=field.columns { <span class="axis">{column_letter(column)}</span> }
      for tile in tiles key tile.plot.name() {
        if tile.plot.column == 1 { <span class="axis">"{tile.plot.row}"</span> }
        <PlotButton
          tile={tile}
          tabindex={if tile.plot == @tab_stop { 0 } else { -1 }}
          on.focus={@focused = tile.plot}
          on.click={on.pick(tile.plot)}
        />
      }
    </div>
  </div>
  <ul class="legend">
    children()
    if tiles.any(tile => tile.look is :closed) { <Key look={:closed} label="Closed"/> }
  </ul>
}

// A plot's width over its length. A long, thin plot is drawn stouter, so that it can be pressed.
fn shape(field: Field) -> F64 {
  (F64(field.plot_width.units) / F64(field.plot_length.units)).clamp(0.6, 2.0)
}

view PlotButton(tile: Tile, ...button) {
  live label = "{tile.plot.name()}: {tile.description}"

  <button
    type="button"
    id="plot-{tile.plot.row}-{tile.plot.column}"
    class="plain plot look-{tile.look.name} crop-{tile.color.name}"
    class.at-risk={tile.flag == :at_risk}
    class.has-close-call={tile.flag == :close_call}
    data-plot={tile.plot.name()}
    data-tip={@label}
    aria-label={@label}
    aria-pressed={tile.is_chosen}
    ...
  >
    <LookIcon look={tile.look}/>
    if not tile.caption.is_empty() { <span class="caption">{tile.caption}</span> }
  </button>
}

// Each look has a mark as well as a color, for those who can't tell the colors apart.
view LookIcon(look: Look) {
  match look {
    :growing => <Icon name={icons.sprout}/>
    :flowering => <Icon name={icons.flower_2}/>
    :resting => <Icon name={icons.moon}/>
    :works => <Icon name={icons.check}/>
    :taken => <Icon name={icons.lock}/>
    :pollen => <Icon name={icons.wind}/>
    :close_call => <Icon name={icons.equal_approximately}/>
    :booked => <Icon name={icons.bookmark}/>
    :free | :closed => {}
  }
}

pub view Key(look: Look, label: Str, color: Color = :green) {
  <li>
    <span class="key look-{look.name} crop-{color.name}"><LookIcon look={look}/></span>{label}
  </li>
}
