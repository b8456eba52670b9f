// The list of crops, which everyone reads and a manager edits.
import calls
import editing { Draft }
import icons { Icon }
import extra/data_table
import widgets/dialog
import ../../share/crop { Color, Crop }
import ../../src/account
import ../../src/crops { ListedCrop }
import ../../src/trials
import ./frame { Input, Shell }
import ./status { CropLabel, RiskWarning }

view CropsScreen() at "/crops" in Shell {
  live listed = await Server.crops.list()
  live is_manager = await Server.account.is_manager()
  live table = data_table.table(@listed, row => row.id, columns(@is_manager), is_paged: false)
  var is_adding = false
  var editing_id: Text? = none

  <title>"Crops"</title>
  <header>
    <hgroup>
      <h1>"Crops"</h1>
      <p>
        "How far each crop's pollen travels, how long a plot rests before growing it again, and how many days neighbors keep between their flowering."
      </p>
    </hgroup>
    if @is_manager {
      <button class="primary" on.click={@is_adding = true}>
        <Icon name={icons.plus}/>
        "Add a crop"
      </button>
    }
  </header>
  <data_table.Table table={@table} label="Crops" empty="No crops are listed yet.">
    view cell(row, field) {
      match field {
        "crop.name" => <CropLabel crop={row.crop}/>
        "crop.pollen_distance" => "{row.crop.pollen_distance.with_commas()} m"
        "crop.rest_days" => "{row.crop.rest_days.with_noun("day", "days")}"
        "crop.flowering_margin" => "{row.crop.flowering_margin.with_noun("day", "days")}"
        else => <CropButtons row={row} on.edit={@editing_id = row.id}/>
      }
    }
  </data_table.Table>
  if @is_adding {
    <NewCropDialog color={spare_color(@listed)} on.close={@is_adding = false}/>
  }
  if @listed.first_where(row => row.id == @editing_id) is some(row) {
    <EditCropDialog row={row} on.close={@editing_id = none}/>
  }
}

fn columns(is_manager: Bool) -> List<data_table.Column> {
  var all: List<data_table.Column> = [
    data_table.column("crop.name", "Crop"),
    data_table.column("crop.pollen_distance", "Pollen travels"),
    data_table.column("crop.rest_days", "Plot rests"),
    data_table.column("crop.flowering_margin", "Flowering margin"),
  ]

  if is_manager { all.push(data_table.actions_column("Actions", width: 104)) }
  all
}

// The color that the fewest crops have.
fn spare_color(listed: [ListedCrop]) -> Color {
  Color.all.min_by(color => listed.count(row => row.crop.color == color)) else :gold
}

view CropButtons(row: ListedCrop, on.edit) {
  live decision = calls.deciding_on(row)

  <button class="ghost icon" aria-label="Edit {row.crop.name}" on.click={on.edit()}>
    <Icon name={icons.pencil}/>
  </button>
  <button
    class="ghost icon"
    aria-label="Remove {row.crop.name}"
    on.click={
      if await dialog.confirm("Remove {row.crop.name}?", accept: "Remove", is_destructive: true) {
        await Server.crops.remove(@decision.seen)
      }
    }
  >
    <Icon name={icons.trash}/>
  </button>
}

view NewCropDialog(color: Color, on.close) {
  var draft = Draft<Crop>.blank().preset((edit new) => new.color.set(color))

  <dialog.Dialog aria-label="Add a crop" on.close={on.close()}>
    <h2>"Add a crop"</h2>
    <form
      edits={edit @draft}
      key={1}
      on.submit={
        _ = await Server.crops.add(form)
        await on.close()
      }
    >
      <CropFields crop={edit @draft} on.cancel={on.close()}/>
    </form>
  </dialog.Dialog>
}

view EditCropDialog(row: ListedCrop, on.close) {
  var draft = Draft.of(row.crop)
  live board = Server.trials.board()

  <dialog.Dialog aria-label="Edit a crop" on.close={on.close()}>
    <h2>"Edit {row.crop.name}"</h2>
    <form
      edits={edit @draft}
      key={row.id}
      on.submit={
        await Server.crops.update(row.id, form)
        await on.close()
      }
    >
      <CropFields crop={edit @draft} on.cancel={on.close()}>
        if @board is some(board) and @draft.value() is some(crop) {
          <RiskWarning before={board} after={board.with_crop(row.id, crop)}/>
        }
      </CropFields>
    </form>
  </dialog.Dialog>
}

view CropFields(edit crop: Draft<Crop>, on.cancel, children: view()) {
  <Input label="Name" value={edit @crop.name} required autofocus/>
  <div class="pair">
    <Input
      label="Pollen travels (m)"
      inputmode="numeric"
      value={edit @crop.pollen_distance}
      required
    />
    <Input label="Plot rests (days)" inputmode="numeric" value={edit @crop.rest_days} required/>
  </div>
  <Input
    label="Flowering margin (days)"
    inputmode="numeric"
    value={edit @crop.flowering_margin}
    required
  />
  <fieldset class="colors">
    <legend>"Color on the map"</legend>
    for color in Color.all {
      <input
        type="radio"
        class="crop-{color.name}"
        aria-label={color.name}
        value={color.name}
        checked={edit @crop.color}
      />
    }
  </fieldset>
  children()
  <footer>
    <button class="primary">"Save"</button>
    <button type="button" on.click={on.cancel()}>"Cancel"</button>
  </footer>
}
