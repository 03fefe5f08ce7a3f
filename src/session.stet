// Collects two callers' reports on their attempts, and settles on one path for both.

import addr { Endpoint }
import ./plan { Pair }

pub type Side = first | second

pub fn Side.other(self) -> Side {
  if self is :first { :second } else { :first }
}

pub type SourcePort = u16 where it > 0

// A caller that heard its peer answer says from which port, since it may not be the planned one.
pub type Outcome = failed | heard(SourcePort)

// What one caller says about one attempt. Attempts are numbered from 1.
pub data Finding { number: Int, outcome: Outcome }

pub type Path = direct(number: Int, pair: Pair) | relay

// Where a session stands, as one of its callers sees it.
pub type Status = trying(List<Pair>) | settled(Path)

pub data NoSuchAttempt {}

// `pair` is as the first caller sees it, and `first` and `second` are what each has reported.
data Attempt { pair: Pair, first: Outcome? = none, second: Outcome? = none }

spec fn said(attempt: Attempt, side: Side) -> Outcome? {
  if side is :first { attempt.first } else { attempt.second }
}

spec fn covers(known: Outcome?, reported: Outcome) -> Bool {
  known is some(:heard(_)) or (known is some(:failed) and reported is :failed)
}

spec fn worked(attempt: Attempt) -> Bool {
  attempt.first is some(:heard(_)) and attempt.second is some(:heard(_))
}

spec fn failed(attempt: Attempt) -> Bool {
  attempt.first is some(:failed) or attempt.second is some(:failed)
}

// Whether `path` is what the reports call for. After the deadline, silence counts as failure.
spec fn is_right(path: Path?, attempts: [Attempt], is_overdue: Bool) -> Bool {
  match path {
    some(:direct(number, pair)) => 1 <= number <= attempts.size
      and is_as_heard(pair, attempts[number - 1])
      and have_all_failed(attempts[..number - 1], is_overdue)
    some(:relay) => have_all_failed(attempts, is_overdue)
    none => not is_overdue and any i in 0..attempts.size {
      not worked(attempts[i]) and not failed(attempts[i]) and have_all_failed(attempts[..i], false)
    }
  }
}

spec fn have_all_failed(attempts: [Attempt], is_overdue: Bool) -> Bool {
  every attempt in attempts { not worked(attempt) and (failed(attempt) or is_overdue) }
}

// Each end has its planned address, and the port that the other caller heard it from.
spec fn is_as_heard(pair: Pair, attempt: Attempt) -> Bool {
  pair.own.address == attempt.pair.own.address
    and pair.peer.address == attempt.pair.peer.address
    and attempt.first is some(:heard(peer_port))
    and pair.peer.port == peer_port
    and attempt.second is some(:heard(own_port))
    and pair.own.port == own_port
}

// The plan and the path are each kept once, as the first caller sees them.
pub type Session { attempts: List<Attempt>, is_overdue: Bool, pub readonly path: Path? }
  // The path is the best attempt that worked for both, or the relay if they all failed.
  claim is_right(@path, @attempts, @is_overdue)

  // A confirmed path never changes, and nor does the plan.
  claim every method { old @path is none or @path == old @path }
  claim every method { @planned() == (old self).planned() }

pub fn Session.new(pairs: [Pair]) -> Session {
  claim result.planned() == pairs and not result.is_overdue
  claim every attempt in result.attempts { attempt.first is none and attempt.second is none }

  attempts = pairs.map(pair => Attempt { pair })
  Session { path: choose_path(attempts, false), attempts, is_overdue: false }
}

pub spec fn Session.planned(self) -> [Pair] { @attempts.map(attempt => attempt.pair) }

fn Session.pairs(self) -> List<Pair> { @attempts.map(attempt => attempt.pair) }

pub fn Session.is_settled(self) -> Bool { @path is not none }

pub fn Session.status(self, side: Side) -> Status {
  claim (result is :settled(_)) == (@path is not none)
  claim if side is :first and result is :settled(path) { @path == path }
  claim if side is :first and result is :trying(pairs) { pairs == @planned() }

  match (@path, side) {
    (none, :first) => :trying(@pairs())
    (none, :second) => :trying(@pairs().map(pair => pair.mirrored()))
    (some(:direct(number, pair)), :second) => :settled(:direct(number, pair.mirrored()))
    (some(path), _) => :settled(path)
  }
}

spec fn are_mirrored(a: Pair, b: Pair) -> Bool { a.own == b.peer and a.peer == b.own }

// Both callers see the same attempts in the same order, or the same path, with the ends swapped.
pub proof fn callers_agree(session: Session) {
  claim match (session.status(:first), session.status(:second)) {
    (:trying(a), :trying(b)) => a.size == b.size
      and every i in 0..a.size { are_mirrored(a[i], b[i]) }
    (:settled(:direct(m, a)), :settled(:direct(n, b))) => m == n and are_mirrored(a, b)
    (:settled(:relay), :settled(:relay)) => true
    else => false
  }
}

pub fn Session.report(edit self, side: Side, findings: [Finding]) fails NoSuchAttempt {
  claim fails == findings.any(finding => not (1 <= finding.number <= (old @attempts).size))
  claim if fails { identical(self, old self) }
  claim @is_overdue == old @is_overdue

  // A caller can't speak for its peer, and is never held to something that it didn't say.
  claim every i in 0..@attempts.size {
    said(@attempts[i], side.other()) == said((old @attempts)[i], side.other())
      and (said(@attempts[i], side) == said((old @attempts)[i], side)
        or findings.any(
          finding => finding.number == i + 1 and said(@attempts[i], side) == finding.outcome
        ))
  }

  // Until there's a path, every finding counts, and no success is forgotten.
  claim if succeeds and old @path is none {
    every finding in findings {
      covers(said(@attempts[finding.number - 1], side), finding.outcome)
    }
  }

  claim every i in 0..@attempts.size {
    if said((old @attempts)[i], side) is some(before) { covers(said(@attempts[i], side), before) }
  }

  if findings.any(finding => not (1 <= finding.number <= @attempts.size)) { fail NoSuchAttempt {} }
  if @is_settled() { return }
  for finding in findings {
    edit attempt = @attempts[finding.number - 1]
    edit known = if side is :first { attempt.first } else { attempt.second }

    // To have heard the peer outweighs having given up, whichever report comes first.
    if known is not some(:heard(_)) { known = finding.outcome }
  }

  @path = choose_path(@attempts, @is_overdue)
}

// Stops waiting for reports.
pub fn Session.pass_deadline(edit self) {
  claim @path is not none and @attempts == old @attempts

  if @is_settled() { return }
  @is_overdue = true
  @path = choose_path(@attempts, @is_overdue)
}

// Returns none while the best attempt that hasn't failed may still work.
fn choose_path(attempts: [Attempt], is_overdue: Bool) -> Path? {
  claim is_right(result, attempts, is_overdue)

  for index, attempt in attempts {
    match (attempt.first, attempt.second) {
      (some(:heard(peer_port)), some(:heard(own_port))) => {
        own = Endpoint { ..attempt.pair.own, port: own_port }
        peer = Endpoint { ..attempt.pair.peer, port: peer_port }
        return :direct(index + 1, Pair { own, peer })
      }
      (some(:failed), _) | (_, some(:failed)) => {}
      else => if not is_overdue { return none }
    }
  }

  :relay
}
