// The roster isn't saved, so it has to be filled from the records after each start.
part of evidence

pub fn Evidence.has_filled_roster(self) -> Bool { @roster.is_filled() }

// The roster has no failure that the records lack, and all of those in the records that it has
// read.
pub spec fn Evidence.has_true_roster(self) -> Bool {
  @roster.is_consistent() and every machine: MachineId {
    every pairing: Pairing {
      if @roster.has(machine, pairing.0, pairing.1) {
        @fails_with(machine, pairing)
      } else {
        not @roster.has_read((machine, pairing.0)) or not @fails_with(machine, pairing)
      }
    }
  }
}

// The roster then has exactly the records' failures. Code can test that it's filled, but only a
// proof can show that it's true.
pub spec fn Evidence.has_true_filled_roster(self) -> Bool {
  @has_true_roster() and @has_filled_roster()
}

// Whatever data is loaded, it comes with an empty roster.
pub proof fn empty_roster_is_true(loaded: Evidence) {
  claim Evidence { ..loaded, roster: Roster() }.has_true_roster()
}

// Reads up to `limit` more records into the roster, which is empty after each start.
pub fn Evidence.fill_roster(edit self, limit: Size) {
  require limit > 0
  claim identical(self, Evidence { ..old self, roster: @roster })
  claim if (old self).has_true_roster() { @has_true_roster() }
  claim if (old self).has_filled_roster() { @has_filled_roster() }

  last_read: RecordKey? = match @roster.progress() {
    :empty => none
    :through(key) => key
    :filled => return
  }

  // There's no end if fewer than `limit` are left.
  end = @records.all().after(last_read).limit(limit).keys().get(limit - 1)
  unread = @records.all().after(last_read)
  keys = if end is some(key) { unread.through(key).keys() } else { unread.keys() }
  for done, key in keys {
    invariant @roster.progress() == (old @roster).progress()
    invariant if (old self).has_true_roster() { @has_true_roster() }
    invariant every machine: MachineId {
      every pairing: Pairing {
        if (old self).has_true_roster()
            and keys[..done].has((machine, pairing.0))
            and @fails_with(machine, pairing) {
          @roster.has(machine, pairing.0, pairing.1)
        }
      }
    }

    @roster.replace(key.0, key.1, [], @record(key.0, key.1).failing_components())
  }

  @roster.set_progress(if end is some(key) { :through(key) } else { :filled })
}
