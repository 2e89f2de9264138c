// Works out each fiber's health, and tells the caller when it changes.

must only panic explicitly

import ./blame { DelayLimit }
import ./fiber { Fiber }
import ./frame { max_lanes }
import ./health { Health, Reported, Status, health_of }
import ./lateness
import ./rivals { Rivalries }
import ./trust { EarlyFibers }
import ./wiring { wiring_status }

// A verdict depends on earlier ones, so this keeps what each step needs to know of them.
pub type Monitor {
  pub readonly reported: Reported,
  early: EarlyFibers = EarlyFibers(),
  rivalries: Rivalries = Rivalries(),
}

pub fn Monitor.new(limit: DelayLimit) -> Monitor { Monitor { reported: Reported(limit) } }

// Calls `visit` with each fiber's health.
pub fn Monitor.survey(self, fibers: [Fiber], limit: DelayLimit, visit: fn(Health)) {
  require fibers.size <= max_lanes

  is_wrong_stream = rivals.find_wrong(fibers, @rivalries, @early, limit)
  var wiring: [Status; max_lanes] = [:unlocked; max_lanes]
  for i, fiber in fibers { wiring[i] = wiring_status(fibers, fiber, is_wrong_stream[i]) }
  lateness.judge(fibers, wiring[..fibers.size], @early, @reported, limit, (i, verdict) => {
    visit(health_of(i, fibers[i], verdict))
  })
}

// Calls `visit` with the health of each fiber whose status or fading has changed.
pub fn Monitor.update(edit self, fibers: [Fiber], limit: DelayLimit, visit: fn(Health)) {
  require fibers.size <= max_lanes

  // Every fiber is judged by the same memory, whatever is found of the ones before it.
  before = copy self
  @reported.set_limit(limit)
  before.survey(fibers, limit, report => {
    if @reported.add(report) { visit(report) }
    if report.status is :early { @early.add(report.fiber) }
    @rivalries.set(report.fiber, report.status is :wrong_stream, fibers, limit)
  })
}

// Call this when the link aligns.
pub fn Monitor.forget_blame(edit self) { @early = EarlyFibers() }
