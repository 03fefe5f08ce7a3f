// How many callers there's room for: in all, from each network, and in memory.

part of state

data Limits { callers: Int = 100_000, callers_per_network: Int = 1000 }

// One customer has one IPv4 address, but may have a whole /48 of IPv6 addresses.
fn Caller.network(self) -> addr.Net {
  address = @outside.address
  addr.Net.new(address, if address is :v4(_) { 32 } else { 48 }) else panic("the prefix fits")
}

// A network's quota only turns away a new caller that would have to wait. Each that's let in past
// it joins one that was within its own network's quota.
fn State.has_room_for(self, caller: Caller, is_awaited: Bool) -> Bool {
  @visits.size() < @limits.callers and (is_awaited or @has_room_in(caller.network()))
}

// A move adds no caller, so only the quota of a network that it enters can stop it.
fn State.has_room_to_move(self, former: Caller, caller: Caller) -> Bool {
  caller.network() == former.network() or @has_room_in(caller.network())
}

fn State.has_room_in(self, network: addr.Net) -> Bool {
  (@callers_by_network.get(network) else 0) < @limits.callers_per_network
}

fn State.start_counting(edit self, caller: Caller) {
  @callers_by_network.get_or_insert(caller.network(), 0) += 1
}

fn State.stop_counting(edit self, caller: Caller) {
  network = caller.network()
  edit count = @callers_by_network.at_to_edit(network)
  count -= 1
  if count == 0 { @callers_by_network.remove(network) }
}

// The most memory that a plan takes with its deadline, and a network with its count. Each is a
// little over what was measured.
const bytes_per_plan = 64 * plan.max_attempts
const bytes_per_network = 100

// How much more memory the state may take with no new caller. Each pause ends in a plan, and each
// caller may move to a network of its own. Nothing else makes it grow.
pub fn State.promised_bytes(self) -> Int {
  @by_pause_end.size() * bytes_per_plan + @visits.size() * bytes_per_network
}
