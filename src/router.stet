// Works out how a caller's router rewrites ports, from where its probes were seen to come from.

import addr { Endpoint }

// The server listens on this many ports in a row, and a caller probes them from the lowest up.
pub const port_count = 4

// Any two outside ports that rise look like a step, so it takes a third to tell.
const min_ports_probed = 3

const max_step = 256

// Other traffic through the router may use up this many steps between a caller's probes.
const max_skipped_steps = 8

pub type Position = Int where 0 <= it < port_count
pub type Step = Int where 1 <= it <= max_step

// A probe reached the server's port at `position`, from `outside`.
pub data Probe { position: Position, outside: Endpoint }

pub type Router =
  | unknown
  | fixed                                 // It uses one outside port for every destination.
  | stepping(step: Step, last_port: u16)  // Each new destination gets a port that's a step higher.
  | random

pub spec fn has_three_ports(probes: [Probe]) -> Bool {
  any a in probes {
    any b in probes {
      any c in probes { a.position < b.position < c.position }
    }
  }
}

spec fn stays_fixed(probes: [Probe]) -> Bool {
  every a in probes {
    every b in probes { a.outside == b.outside }
  }
}

// Whether a router that takes one step for each of the server's ports could have sent the probes,
// if other traffic took up to eight more steps.
spec fn climbs_by(probes: [Probe], step: Int) -> Bool {
  every a in probes {
    every b in probes { a.position > b.position or could_follow(a, b, step) }
  }
}

spec fn could_follow(a: Probe, b: Probe, step: Int) -> Bool {
  (climb, ports_apart) = (Int(b.outside.port) - a.outside.port, b.position - a.position)
  if ports_apart == 0 { return a.outside == b.outside }
  a.outside.address == b.outside.address
    and climb % step == 0
    and ports_apart * step <= climb <= (ports_apart + 8) * step
}

// The probes may be in any order, and a repeat counts once.
pub fn classify(probes: [Probe]) -> Router {
  claim (result is :unknown) == not has_three_ports(probes)
  claim (result is :fixed) == (has_three_ports(probes) and stays_fixed(probes))

  // Ports are only predicted for a router that was seen to climb, from the highest that it reached.
  claim if result is :stepping(step, last_port) {
    (any probe in probes { probe.outside.port == last_port }) and every a in probes {
      a.outside.port <= last_port and every b in probes {
        a.outside.address == b.outside.address
          and (if a.position < b.position { Int(b.outside.port) - a.outside.port >= step })
      }
    }
  }

  // A step is found whenever one fits, and it's the largest that does.
  claim if result is :stepping(step, _) { step <= 256 and climbs_by(probes, step) }
  claim every step in 1..=256 {
    if has_three_ports(probes) and climbs_by(probes, step) {
      result is :stepping(found, _) and found >= step
    }
  }

  if count_ports(probes) < min_ports_probed { return :unknown }
  if probes.all(probe => probe.outside == probes[0].outside) { return :fixed }

  // A router that climbs by 2 also fits a step of 1 with some skipped, so the largest step wins.
  for step in reverse 1..=max_step {
    // No larger step fitted.
    invariant every larger in step + 1..=max_step { not climbs_by(probes, larger) }

    if probes.all(a => probes.all(b => fits_step(a, b, step))) {
      last = probes.max_by(probe => probe.position) else panic("there are enough probes")

      // The probe of the server's highest port has the highest outside port too.
      prove every probe in probes { could_follow(probe, last, step) }
      prove every probe in probes { probe.outside.port <= last.outside.port }
      return :stepping(step, last.outside.port)
    }
  }

  :random
}

// A router that nothing else is using gets exactly its own step, even if a probe was lost.
pub proof fn steady_step_is_found(probes: [Probe], first: Endpoint, step: Int) {
  require 1 <= step <= 256 and has_three_ports(probes)
  require every probe in probes {
    probe.outside.address == first.address
      and probe.outside.port == first.port + probe.position * step
  }

  claim classify(probes) is :stepping(found, _) and found == step
}

fn count_ports(probes: [Probe]) -> Int {
  claim (result >= 3) == has_three_ports(probes)

  [0, 1, 2, 3].count(position => probes.any(probe => probe.position == position))
}

// A probe that was lost on the way still took a step, so the climb has to cover the ports between.
fn fits_step(a: Probe, b: Probe, step: Step) -> Bool {
  claim result == (a.position > b.position or could_follow(a, b, step))

  if a.position == b.position { return a.outside == b.outside }
  if a.position > b.position { return true }  // The caller tries each pair both ways round.
  climb = Int(b.outside.port) - a.outside.port
  skipped = climb / step - (b.position - a.position)
  a.outside.address == b.outside.address and climb % step == 0 and 0 <= skipped <= max_skipped_steps
}

pub fn Router.word(self) -> Text {
  match self {
    :unknown => "unknown"
    :fixed => "fixed"
    :stepping(step, _) => "stepping+{step}"
    :random => "random"
  }
}
