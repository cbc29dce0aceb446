// The state of the page: the set that's on offer, and the round that's being played on it.
import worker
import ./builder/builder
import ./rules/round { Round }

// It's none until the builder has a set to offer.
pub var current: Round? = none

task build_set {
  offer = await worker.run(() => builder.build(1)) else return
  @current = offer.map(found => Round(found.greens))
}
