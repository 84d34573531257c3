// Counts how much of something is kept, in places or in bytes. Anyone who can reach the port can
// add to it, so one sending address only gets a share.
import addr { Addr }

pub data Limit { total: Size, per_address: Size }

pub spec fn Limit.is_at_most(self, total: Int, per_address: Int) -> Bool {
  @total <= total and @per_address <= per_address
}

pub type Amount = Int where it >= 1

pub type Room {
  pub readonly limit: Limit,
  pub readonly used: Int = 0,
  pub readonly shares: Map<Addr, Int> = Map(),
}
  claim @used == @shares.values().sum()
  claim @used <= @limit.total
  claim every _, share in @shares { 0 < share <= @limit.per_address }

pub fn Room.new(limit: Limit) -> Room { Room { limit } }

pub fn Room.used_by(self, address: Addr) -> Int { @shares.get(address) else 0 }

pub spec fn Room.is_full_for(self, address: Addr, amount: Int) -> Bool {
  @used + amount > @limit.total or @used_by(address) + amount > @limit.per_address
}

// If an address has used its own share, only giving up some of its own makes room for it.
pub type Shortage = own_share | total

// Returns none if there's room for this much more.
pub fn Room.shortage(self, address: Addr, amount: Amount = 1) -> Shortage? {
  if @used_by(address) > @limit.per_address - amount { return :own_share }
  if @used > @limit.total - amount { :total } else { none }
}

// Returns false if there's no room for this much more.
pub fn Room.reserve(edit self, address: Addr, amount: Amount = 1) -> Bool {
  claim result == not (old self).is_full_for(address, amount)

  if @shortage(address, amount) is not none { return false }

  @shares[address] = @used_by(address) + amount
  @used += amount
  true
}

pub fn Room.release(edit self, address: Addr, amount: Amount = 1) {
  proved require @used_by(address) >= amount

  share = @used_by(address) - amount
  @used -= amount
  if share == 0 { @shares.swap_remove(address) } else { @shares[address] = share }
}
