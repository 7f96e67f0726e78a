// Sets each core's errors against the faults that are known in it. It keeps counts, and not the
// errors.
import ./chain { Count }
import ./fault { CoreId, Fault }
import ./finding { explain, fits, is_explained }
import ./lockstep { Error, Place }
import ./narrowest { Narrowest }
import ./sightings { Sightings }

// The faults that have been found so far in each core.
pub type KnownFaults = Map<CoreId, List<Fault>>

pub fn faults_for(known: KnownFaults, core: CoreId) -> [Fault] {
  if known.get(core) is some(faults) { faults } else { [] }
}

// One core's errors, set against its known faults.
pub type Record {
  pub readonly errors: Count = 0,
  pub readonly unexplained: Sightings<Error> = Sightings {},
  pub readonly narrowest_unexplained: Narrowest = Narrowest(),
  // For each of the faults, the errors that it fits.
  pub readonly strikes: List<Sightings<Place>>,
  // These two only say what the record is about, for its claims.
  pub readonly faults: ProofOnly<List<Fault>>,
  pub readonly history: ProofOnly<List<Error>> = proof_only([]),
}
  claim @errors == @history.size
  claim @unexplained.is_of(unexplained_among(@history, @faults))
  claim @strikes.size == @faults.size
    and every at, fault in @faults { @strikes[at].is_of(strikes_among(@history, fault)) }

spec fn unexplained_among(errors: [Error], faults: [Fault]) -> [Error] {
  errors.filter(error => not is_explained(faults, error))
}

spec fn strikes_among(errors: [Error], fault: Fault) -> [Place] {
  errors.filter(error => fits(fault, error)).map(error => error.place)
}

fn Record.new(faults: [Fault]) -> Record {
  Record { strikes: List.filled(faults.size, Sightings {}), faults: proof_only(faults) }
}

fn Record.add(edit self, faults: [Fault], error: Error) {
  proved require faults == @faults
  claim @faults == old @faults and @history == old @history + [error]

  @errors += 1
  if not explain(faults, error) {
    @unexplained.add(error)
    @narrowest_unexplained.add(error)
  }

  for at, fault in faults {
    invariant every i, each in faults {
      @strikes[i].is_of(strikes_among(if i < at { @history + [error] } else { @history }, each))
    }

    if fits(fault, error) { @strikes[at].add(error.place) }
  }

  @history = proof_only(@history + [error])
}

fn Record.append(edit self, later: Record) {
  proved require later.faults == @faults
  claim @faults == old @faults and @history == old @history + later.history

  @errors += later.errors
  @unexplained.append(later.unexplained)
  @narrowest_unexplained.append(later.narrowest_unexplained)
  for at, strikes in later.strikes {
    invariant every i, each in @faults {
      @strikes[i].is_of(
        strikes_among(if i < at { @history + later.history } else { @history }, each)
      )
    }

    @strikes[at].append(strikes)
  }

  @history = proof_only(@history + later.history)
}

pub type Suspects = Map<CoreId, Record>

pub spec fn history_of(suspects: Suspects, core: CoreId) -> [Error] {
  if suspects.get(core) is some(record) { record.history } else { [] }
}

// Each suspect has made an error, and its record is set against its own known faults.
pub spec fn are_set_against(suspects: Suspects, known: KnownFaults) -> Bool {
  every core, record in suspects {
    record.errors > 0 and record.faults == faults_for(known, core)
  }
}

pub fn add_errors(edit suspects: Suspects, errors: [Error], known: KnownFaults) {
  proved require are_set_against(suspects, known)

  claim are_set_against(suspects, known)
  claim every core: CoreId {
    history_of(suspects, core)
      == history_of(old suspects, core) + errors.filter(error => error.core == core)
  }

  for at, error in errors {
    invariant are_set_against(suspects, known)
    invariant every core: CoreId {
      history_of(suspects, core)
        == history_of(old suspects, core) + errors[..at].filter(each => each.core == core)
    }

    faults = faults_for(known, error.core)
    suspects.get_or_insert_by(error.core, () => Record(faults)).add(faults, error)
  }
}

pub fn append_records(edit suspects: Suspects, later: Suspects, known: ProofOnly<KnownFaults>) {
  proved require are_set_against(suspects, known) and are_set_against(later, known)

  claim are_set_against(suspects, known)
  claim every core: CoreId {
    history_of(suspects, core) == history_of(old suspects, core) + history_of(later, core)
  }

  for core, record in later {
    invariant are_set_against(suspects, known)
    invariant every id: CoreId {
      added: [Error] = if _rest.has(id) { [] } else { history_of(later, id) }
      history_of(suspects, id) == history_of(old suspects, id) + added
    }

    if edit suspects.get(core) is some(earlier) {
      earlier.append(record)
    } else {
      suspects[core] = record
    }
  }
}
