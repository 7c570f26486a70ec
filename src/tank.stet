// One ballast tank.
must not panic

import ./geometry { Block, Liters, Point }

// A name is one word of the protocol.
pub type Name = Text
  where 1 <= it.size <= 32 and it.bytes.all(byte => byte is 'a'..='z' | '0'..='9' | '-'),
    "must be 1 to 32 lower-case letters, digits or hyphens"

pub type Tank {
  pub readonly name: Name,
  pub readonly size: Block,
  pub readonly floor_center: Point,
  pub readonly liters: Liters,
}
  // No tank is overfilled.
  claim @liters <= @size.capacity()

// Returns none if that much water doesn't fit.
pub fn Tank.filled(name: Name, size: Block, floor_center: Point, liters: Liters) -> Tank? {
  if liters <= size.capacity() { Tank { name, size, floor_center, liters } } else { none }
}

pub fn Tank.room(self) -> Liters { @size.capacity() - @liters }
