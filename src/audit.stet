// Checks that the two formats on a card can live together, from their tables alone.
import ./device { Audience, Device }
import ./heron
import ./layout { Item, Layout, Offset, Purpose, Region }
import ./unit_map
import ./volume { Volume }
import ./wren

pub type Fault = overlap | wrong_map(Device)

Fault is Shown {
  fn text(self) -> LogLine {
    match self {
      :overlap => "two files or tables overlap"
      :wrong_map(device) => "the {device}'s map doesn't match what the two formats use"
    }
  }
}

pub fn check(player: Volume, tablet: Volume) fails Fault {
  // On a card that passes, neither device can write over a file of either's.
  claim if succeeds {
    protects(player, :player, tablet) and protects(tablet, :tablet, player)
  }

  regions = table_regions(player, tablet) + file_regions(player, tablet)
  found = Layout.of(regions) else fail :overlap
  prove has_regions(found.regions, player, :player) and has_regions(found.regions, tablet, :tablet)
  if player.map != unit_map.of(:player, found) { fail :wrong_map(:player) }
  if tablet.map != unit_map.of(:tablet, found) { fail :wrong_map(:tablet) }
}

// Whether the device's files are in units that it owns, and that the other device reserves.
spec fn protects(mine: Volume, device: Device, theirs: Volume) -> Bool {
  every record in mine.records {
    if record.file is some(file) {
      every byte in file.start..file.start + file.size {
        mine.map.own.has(byte / device.unit_size)
          and theirs.map.reserved.has(byte / device.other().unit_size)
      }
    }
  }
}

// Whether each of the device's files has a region, unless it's empty.
spec fn has_regions(regions: [Region], seen: Volume, device: Device) -> Bool {
  every record in seen.records {
    if record.file is some(file) and file.size > 0 {
      any found in regions {
        found.start == file.start
          and found.item.size == file.size
          and found.item.audience.includes(device)
      }
    }
  }
}

fn table_regions(player: Volume, tablet: Volume) -> List<Region> {
  card_size = tablet.card_size
  records_size =
    tablet.records.sum(record => heron.record_size(record.name, record.file is not none))
  tablet_size = heron.tables_size(card_size, records_size)
  [
    region(:player_tables, :player, 0, wren.tables_size(card_size, player.records.size)),
    region(:tablet_tables, :tablet, heron.tables_start(card_size, tablet_size), tablet_size),
    region(:tablet_label, :tablet, heron.label_start(card_size), layout.label_size),
  ]
}

// Records share a region only if they agree on both its start and its size.
fn file_regions(player: Volume, tablet: Volume) -> List<Region> {
  claim has_regions(result, player, :player) and has_regions(result, tablet, :tablet)

  var users = Map<(Offset, Offset), Audience>()
  add_files(edit users, player, :player)
  add_files(edit users, tablet, :tablet)

  var regions = List<Region>()
  for (start, size), audience in users {
    invariant every key, each in users {
      _rest.has(key) or any found in regions {
        found.start == key.0 and found.item.size == key.1 and found.item.audience == each
      }
    }

    regions.push(region(:content(regions.size), audience, start, size))
  }

  regions
}

fn add_files(edit users: Map<(Offset, Offset), Audience>, volume: Volume, user: Audience) {
  claim every device: Device {
    every key, had in old users {
      if had.includes(device) { users.get(key) is some(now) and now.includes(device) }
    }
  }

  claim every device: Device {
    every record in volume.records {
      if user.includes(device) and record.file is some(file) and file.size > 0 {
        users.get((file.start, file.size)) is some(now) and now.includes(device)
      }
    }
  }

  for record in volume.records {
    file = record.file else continue
    if file.size == 0 { continue }
    edit audience = users.get_or_insert((file.start, file.size), user)
    audience = audience.joined(user)
  }
}

fn region(purpose: Purpose, audience: Audience, start: Offset, size: Size) -> Region {
  Region { item: Item { purpose, audience, size }, start }
}
