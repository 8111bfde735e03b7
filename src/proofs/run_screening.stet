// Why a short rack, and the limit on positives, don't spoil an exact decoding.
part of run_screening

proof fn a_rack_is_disjunct(rack: Design, layout: Design, needs: design.Needs) {
  require design.meets(layout, needs), rack.tubes <= needs.tubes
  require design.is_rack_of(rack, layout, rack.tubes)
  claim design.is_disjunct(rack.pools, rack.tubes, needs.max_positives)

  prove every tube: Tube {
    every others: List<Tube> {
      if tube < rack.tubes and design.is_covered(rack.pools, tube, others) {
        design.is_covered(layout.pools, tube, others)
      }
    }
  }
}

proof fn positives_are_no_more_than(verdicts: [Verdict], infected: [Tube]) {
  require verdicts.size <= design.max_tubes
  require every tube, verdict in verdicts { verdict is not :positive or infected.has(Tube(tube)) }
  claim verdicts.count(verdict => verdict is :positive) <= infected.size

  if verdicts.size > 0 {
    last = verdicts.size - 1
    positives_are_no_more_than(verdicts[..last], infected.filter(tube => tube != last))
  }
}
