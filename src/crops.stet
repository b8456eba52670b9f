// The farm manager's list of crops.
import calls { Edit, Seen }
import fields
import server/backend { Staff, Tx, User }
import ../share/crop { Crop, name_key }
import ./access
import ./state { State }

pub data ListedCrop { key id: Text, crop: Crop }

pub ListedCrop is fields.Fields

export query list(user: User, db: State) -> List<ListedCrop> {
  access.crops(db, user)
    .map((id, crop) => ListedCrop { id, crop })
    .sorted_by(listed => name_key(listed.crop.name))
}

// allow(mass-assignment): a manager sets all of a crop.
export mutation add(_: Staff, edit db: State, edit tx: Tx, crop: Crop) -> Text {
  id = tx.new_id()
  check_name_is_free(db, id, crop.name)
  db.crops.insert(id, crop)
  id
}

// allow(mass-assignment): a manager sets all of a crop.
export mutation update(_: Staff, edit db: State, id: Text, change: Edit<Crop>) -> Crop {
  crop = change.over(saved_crop(db, id))
  check_name_is_free(db, id, crop.name)
  db.crops.put(id, crop)
  crop
}

// allow(mass-assignment): what was seen is only compared.
export mutation remove(_: Staff, edit db: State, seen: Seen<ListedCrop>) {
  id = seen.value.id
  crop = saved_crop(db, id)
  seen.check_unchanged(ListedCrop { id, crop })
  if db.trials.all().values().any(trial => trial.planting.crop_id == id) {
    fail calls.invalid("{crop.name} has trials, so it can't be removed.")
  }

  db.crops.remove(id)
}

fn saved_crop(db: State, id: Str) -> Crop {
  db.crops.get(id) else fail calls.not_found("That crop has been removed.")
}

fn check_name_is_free(db: State, id: Str, name: Str) {
  claim succeeds == every other_id, other in db.crops.contents() {
    other_id == id or name_key(other.name) != name_key(name)
  }

  for other_id, other in db.crops.all().to_map() {
    if other_id != id and name_key(other.name) == name_key(name) {
      fail calls.invalid("{other.name} is already listed.", field: "name")
    }
  }
}
