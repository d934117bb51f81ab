// The two devices, and the limits of their formats.

// `unit_size` is the player's cluster or the tablet's block, in bytes. `max_depth` is how many
// levels of folders there can be below the root.
pub table Device | format_name: Str | unit_size: Int | max_depth: Int {
  player         | "WREN"           | 3072           | 2
  tablet         | "HERON"          | 4096           | 8
}
