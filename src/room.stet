// Counts how many of something are remembered. Anyone who can reach the port can add to them, so
// one sending address only gets a share.
import addr { Addr }

pub data Limit { total: Size, per_address: Size }

pub type Room {
  pub readonly limit: Limit,
  pub readonly used: Int = 0,
  shares: Map<Addr, Int> = Map(),
}
  claim @used == @shares.values().sum()
  claim @used <= @limit.total
  claim every _, share in @shares { 0 < share <= @limit.per_address }

pub fn Room.new(limit: Limit) -> Room { Room { limit } }

pub fn Room.used_by(self, address: Addr) -> Int { @shares.get(address) else 0 }

pub spec fn Room.is_full_for(self, address: Addr) -> Bool {
  @used >= @limit.total or @used_by(address) >= @limit.per_address
}

// If an address has used its own share, only giving up one of its own makes room for it.
pub type Shortage = own_share | total

// Returns none if there's room for one more.
pub fn Room.shortage(self, address: Addr) -> Shortage? {
  if @used_by(address) >= @limit.per_address { return :own_share }
  if @used >= @limit.total { :total } else { none }
}

// Returns false if there's no room for one more.
pub fn Room.reserve(edit self, address: Addr) -> Bool {
  claim result == not (old self).is_full_for(address)

  if @shortage(address) is not none { return false }

  @shares[address] = @used_by(address) + 1
  @used += 1
  true
}

pub fn Room.release(edit self, address: Addr) {
  proved require @used_by(address) > 0

  @used -= 1
  share = @shares[address] - 1
  if share == 0 { @shares.swap_remove(address) } else { @shares[address] = share }
}
