// Which set of greens is open, and building it.
import router
import worker
import ./aiming
import ./builder/builder
import ./current
import ./patience { Patience }
import ./rules/tour { SetNumber }
import ./saved
import ./speaker

live in_address = tour.parse(router.query("set") else "")
pub live number: SetNumber = @in_address else saved.opening_set

// Whenever there are greens to play, the address would give anyone else the same ones.
tested claim if current.playing is not none { router.query("set")?.to_int() == @number }

pub var has_failed = false

task name_in_address {
  run while @in_address is none

  router.replace(router.with_current_query("?set={@number}"))
}

task build {
  restart on @number

  wanted = @number
  drafts = Patience.drafts(wanted)
  leave_round()
  current.clear()
  @has_failed = false

  // If no worker can be started, the page stands still for a moment and builds the set itself.
  offer = await worker.run(() => builder.build(wanted, drafts: drafts))
    else builder.build(wanted, drafts: drafts)
  @has_failed = offer is none
  if offer is some(found) { current.resume(wanted, found) }
}

// Whatever replaces the round calls this first.
pub fn leave_round() {
  speaker.hush()
  aiming.reset()
}

pub fn open(chosen: SetNumber) {
  if chosen != @number { router.push("?set={chosen}") }
}

// These numbers are past the tour, and too small to be dates.
pub fn random_number() -> SetNumber { 1000 + Random.below(999_000) }
