// Why sending a part back keeps the state valid.
part of inspection

proof fn rework_keeps_valid(before: State, after: State, serial: Text, rework: Rework) {
  require before.is_valid() and has_sent_back(before, after, serial, rework)
  claim after.is_valid()

  frames.records_stay_valid(before, after)
  frames.reports_stay_valid(before, after)
  frames.minutes_stay_valid(before, after)
  rework_keeps_operations(before, after, serial, rework)
  counted_cuts.kept_by_rework(before, after, serial, rework)
}

proof fn rework_keeps_operations(before: State, after: State, serial: Text, rework: Rework) {
  require operations.are_valid(before) and has_sent_back(before, after, serial, rework)
  claim operations.are_valid(after)
}

proof fn rework_advances_nothing(before: State, after: State, serial: Text, rework: Rework) {
  require operations.are_valid(before) and has_sent_back(before, after, serial, rework)
  claim operations.advance_by_cuts(before, after)
}
