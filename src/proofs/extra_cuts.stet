// Why a cut that no part awaits keeps the state valid. It's late, or its type was already done.
part of cuts

proof fn extra_cut_keeps_valid(before: State, after: State, serial: Text, made: CutMade) {
  require before.is_valid() and has_cut_extra(before, after, serial, made)
  require before.jobs.row(made.job) is not none and not awaits(before, serial, made.job, made.tool)
  require not is_recorded(before, serial, made.job, made.tool)
  claim after.is_valid()

  cut_keeps_records(before, after, serial, made)
  cut_keeps_holds(before, after, serial, made)
  extra_cut_keeps_reports(before, after, serial, made)
  extra_cut_keeps_operations(before, after, serial, made)
  frames.minutes_stay_valid(before, after)
  cut_keeps_counted_cuts(before, after, serial, made)
}

proof fn extra_cut_ends_no_wait(before: State, after: State, serial: Text, made: CutMade) {
  require has_cut_extra(before, after, serial, made)
  claim every part: Text, id: Text, tool: Text {
    awaits(after, part, id, tool) == awaits(before, part, id, tool)
  }
}

proof fn extra_cut_keeps_reports(before: State, after: State, serial: Text, made: CutMade) {
  require records.are_valid(before) and reports.are_valid(before)
  require has_cut_extra(before, after, serial, made)
  require before.jobs.row(made.job) is not none and not awaits(before, serial, made.job, made.tool)
  require not is_recorded(before, serial, made.job, made.tool)
  claim reports.are_valid(after)

  cut_is_recorded(before, after, serial, made)
  extra_cut_ends_no_wait(before, after, serial, made)
}

proof fn extra_cut_keeps_operations(before: State, after: State, serial: Text, made: CutMade) {
  require operations.are_valid(before) and has_cut_extra(before, after, serial, made)
  claim operations.are_valid(after)

  cut_is_recorded(before, after, serial, made)
}
