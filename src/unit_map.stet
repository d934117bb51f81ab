// A format's record of which of its units are in use.
//
// It's two bitmaps. `own` has the units that hold this format's files and tables. `reserved` has
// those that share any byte with a unit of the other format's. A unit is free if it's in neither,
// so a device that deletes a shared file, and clears its own bits, still can't write over the
// other's.
import ./device { Device }
import ./layout { Layout, Offset, Region }

pub data UnitMap { own: Bitmap, reserved: Bitmap }

// The last cluster may run past the end of the card. It's never free, as the tablet's label is
// there.
pub fn unit_count(device: Device, card_size: Offset) -> Size {
  card_size.ceil_div(device.unit_size)
}

pub fn encoded_size(device: Device, card_size: Offset) -> Size {
  2 * unit_count(device, card_size).ceil_div(8)
}

pub fn of(device: Device, layout: Layout) -> UnitMap {
  // No byte of a unit that either device uses is in a unit that this one regards as free. This
  // follows from the claims below, but it stays because it's SPEC.md's promise, and doesn't go
  // through `touches`, so a slip in that can't make it true.
  claim every region in layout.regions {
    every user: Device {
      if region.item.audience.includes(user) {
        every byte in region.start..region.start + region.item.size_on(user) {
          not result.is_free(byte / device.unit_size)
        }
      }
    }
  }

  // The reserved bits alone cover the other device's units, so clearing its own bits, as it does to
  // delete a shared file, never lets a device write over them.
  claim every region in layout.regions {
    every user: Device {
      if user != device and region.item.audience.includes(user) {
        every byte in region.start..region.start + region.item.size_on(user) {
          result.reserved.has(byte / device.unit_size)
        }
      }
    }
  }

  // Each bitmap has what FORMATS.md says and nothing more, so all the rest of the card is free.
  claim every unit: Int {
    result.own.has(unit) == touches(layout.regions, device, device, unit)
  }

  claim every unit: Int {
    every user: Device {
      if user != device {
        result.reserved.has(unit) == touches(layout.regions, user, device, unit)
      }
    }
  }

  claim result.fits(device, layout.size)

  UnitMap {
    own: touched(device, layout, device),
    reserved: touched(device, layout, device.other()),
  }
}

// Whether this unit of `device` shares a byte with a unit that `user` has for one of the regions.
pub spec fn touches(regions: [Region], user: Device, device: Device, unit: Int) -> Bool {
  any region in regions {
    region.item.audience.includes(user)
      and region.start < (unit + 1) * device.unit_size
      and unit * device.unit_size < region.start + region.item.size_on(user)
  }
}

// Whether each bitmap has just enough bytes for the card's units.
pub fn UnitMap.fits(self, device: Device, card_size: Offset) -> Bool {
  @own.bytes.size == @reserved.bytes.size and 2 * @own.bytes.size == encoded_size(device, card_size)
}

pub fn UnitMap.is_free(self, unit: Int) -> Bool { not @own.has(unit) and not @reserved.has(unit) }

pub fn UnitMap.encode(self) -> List<u8> { @own.bytes + @reserved.bytes }

pub fn decode(bytes: [u8]) -> UnitMap {
  half = bytes.size / 2
  UnitMap { own: Bitmap { bytes: bytes[..half] }, reserved: Bitmap { bytes: bytes[half..] } }
}

// Returns the units of `device` that have any byte in a unit that `user` uses.
fn touched(device: Device, layout: Layout, user: Device) -> Bitmap {
  claim every unit: Int {
    result.has(unit) == touches(layout.regions, user, device, unit)
  }

  claim 2 * result.bytes.size == encoded_size(device, layout.size)

  var units = Bitmap { bytes: List.filled(encoded_size(device, layout.size) / 2, u8(0)) }
  for region in layout.regions {
    if not region.item.audience.includes(user) { continue }
    end = region.start + region.item.size_on(user)
    units.add_range(region.start / device.unit_size, end.ceil_div(device.unit_size))
  }

  units
}

// The lowest bit of the first byte is number 0.
pub type Bitmap { pub readonly bytes: List<u8> }

pub fn Bitmap.has(self, number: Int) -> Bool {
  0 <= number < 8 * @bytes.size and has_bit(@bytes[number / 8], number % 8)
}

fn Bitmap.add_range(edit self, from: Size, to: Size) {
  require from <= to <= 8 * @bytes.size
  claim @bytes.size == old @bytes.size
  claim every number: Int {
    @has(number) == (from <= number < to or (old self).has(number))
  }

  for next in from..to { @bytes[next / 8] = with_bit(@bytes[next / 8], next % 8) }
}

type Bit = Int where 0 <= it < 8

fn has_bit(byte: u8, bit: Bit) -> Bool { (byte >> bit) & 1 == 1 }

fn with_bit(byte: u8, bit: Bit) -> u8 {
  claim every other in 0..8 {
    has_bit(result, other) == (other == bit or has_bit(byte, other))
  } by bits

  byte | (u8(1) << bit)
}
