// The two devices, and the limits of their formats.

// `unit_size` is the player's cluster or the tablet's block, in bytes. `max_depth` is how many
// levels of folders there can be below the root.
pub table Device | format_name: Str | unit_size: Int | max_depth: Int {
  player         | "WREN"           | 3072           | 2
  tablet         | "HERON"          | 4096           | 8
}

// How many files and folders each device may have, not counting the root.
pub const max_entries = 250_000

pub fn Device.other(self) -> Device {
  if self is :player { :tablet } else { :player }
}

// The devices that something is meant for, and where it may start. Neither unit divides the other,
// so the two formats agree on a boundary only every four clusters, or three blocks.
pub table Audience | alignment: Int {
  player           | 3072
  tablet           | 4096
  both             | 12_288
}

pub table Audience.includes(self, device: Device) -> Bool {
  :both   | _       => true
  :player | :player => true
  :tablet | :tablet => true
  _       | _       => false
}

pub fn Audience.joined(self, other: Audience) -> Audience {
  claim every device: Device {
    result.includes(device) == (@includes(device) or other.includes(device))
  }

  if self == other { self } else { :both }
}
