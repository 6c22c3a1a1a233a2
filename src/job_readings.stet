// The ways that a job reads the drive. A reading is whole if it has a number for each of the file's
// settings. Every one has to be, except that a write's is first reported as it was listed.
part of job

fn read_whole(sheet: Sheet) -> Values {
  claim if succeeds { has_every_setting(sheet, result) }
  claim succeeds == lists_every_setting(sheet)

  values = read_as_listed() catch fault { fail Stop(:fault(fault)) }
  check_whole(sheet, values)
  values
}

// Takes a new reading after a pause, and returns the declared settings that differ from the last.
fn read_whole_again(sheet: Sheet, edit values: Values) -> List<Text> {
  claim replaces_reading(old values, values, succeeds)
  claim succeeds == lists_every_setting(sheet)
  claim if succeeds { has_every_setting(sheet, values) }
  claim if succeeds { result.is_empty() == is_unchanged(sheet, old values, values) }

  before = replace(edit values, read_whole(sheet))
  sheet.names().filter(name => before.get(name) != values.get(name))
}

// Takes a new reading after a write, whatever it lacks, and returns the one that it replaces.
fn read_back_as_listed(target: Target, edit values: Values) -> Values {
  claim replaces_reading(old values, values, succeeds)
  claim succeeds == last Drive.list returned :ok(_)
  claim if succeeds { identical(result, old values) }

  after = read_as_listed() catch fault { fail Stop(:unconfirmed(target.name, fault)) }
  replace(edit values, after)
}

fn read_as_listed() -> Values {
  match Drive.list() {
    :ok(listed) => listed
    :failed(fault) => fail fault
    :timed_out | :canceled | :malformed => fail Fault.silent
  }
}

// Fails unless a reading has a number for each of the file's settings.
fn check_whole(sheet: Sheet, values: Values) {
  claim succeeds == has_every_setting(sheet, values)

  missing = sheet.names().filter(name => not values.has(name))
  if not missing.is_empty() { fail Stop(:missing(missing)) }
}

fn read_motor() -> Motor {
  match Drive.status() {
    :ok(motor) => motor
    :failed(fault) => fail Stop(:fault(fault))
    :timed_out | :canceled | :malformed => fail Stop(:fault(:silent))
  }
}
