import ./nests

test "a win that's shown again waits, if a save of another position may replace it" {
  won = App(nests.all()).progress()
  var handover = Handover(won)
  handover.report(handover.begin_save(), none)
  handover.offer(Progress { ..won, current: 1 }, shows_win: false)
  under_way = handover.begin_save()

  handover.offer(won, shows_win: true)
  expect handover.is_win_waiting()
  handover.report(under_way, none)
  expect handover.is_win_waiting() and handover.is_due()
  handover.report(handover.begin_save(), none)
  expect not handover.is_win_waiting() and not handover.is_due()
}
