// Following what other tabs save.
import ./current
import ./game
import ./saved
import ./sets

// Two tabs on one set share its round. Otherwise each would save its card over the other's.
task follow {
  restart on saved.changes_by_other_tabs

  // An open round outlives its saved card.
  claim before current.resume(set) {
    saved.standing_of(set) returned :behind or saved.standing_of(set) returned :up_to_date
  }

  number = sets.number
  playing = copy current.playing else return
  if saved.standing_of(number, playing) == :lost { return }
  is_same_round = saved.is_same_round(number, playing)
  if is_same_round and saved.card(number) == playing.round.card { return game.merge_saved_tally() }
  sets.leave_round()
  current.resume(number, playing.offer)

  // The other tab may have played on from a save that had lost its tips or its mulligan.
  if is_same_round { current.merge_tally(playing.tally) }
}
