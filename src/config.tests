import system { FakeDisk }

with Fs, Disk, FileInfo, FileControl = FakeDisk.new()

fn config_of(ring_file: Str) -> Config {
  Fs.files["ring.json"] = copy ring_file.bytes
  settings.load(() => read("ring.json"))
}

const north = `{"name": "north", "address": "10.0.0.2:7400", "lease_seconds": 2}`
const east = `{"name": "east", "address": "10.0.0.3:7401", "lease_seconds": 3}`
const south = `{"name": "south", "address": "10.0.0.4:7402", "lease_seconds": 4}`

fn file_of(blocks: [Text]) -> Text {
  `{"margin_seconds": 5, "timeout_seconds": 1, "blocks": [` + blocks.join(", ") + "]}"
}

const trio: Text = file_of([north, east, south])

// Returns a file with this many blocks, on IPv6.
fn long_file(size: Size) -> Text {
  file_of(List.filled_by(size, i => {
    `{"name": "b` + "{i}" + `", "address": "[fd00::` + "{i + 1}" + `]:7400", "lease_seconds": 1}`
  }))
}

fn expect_all_differ(files: [Text]) {
  expect Set.of(files.map(file => config_of(file).fingerprint)).size == files.size
}

test "any difference between two ring files changes the fingerprint" {
  changes: List<(Text, Text)> = [
    (`"margin_seconds": 5`, `"margin_seconds": 5.001`),
    (`"timeout_seconds": 1`, `"timeout_seconds": 1.001`),
    (`5, "timeout_seconds": 1`, `1, "timeout_seconds": 5`),
    ("north", "North"),
    ("east", "eas"),
    ("south", "south-2"),
    ("10.0.0.2", "10.0.1.2"),
    ("10.0.0.3", "10.0.0.33"),
    ("10.0.0.4", "11.0.0.4"),
    ("7400", "7500"),
    ("7401", "7501"),
    ("7402", "7502"),
    (": 2}", ": 2.001}"),
    (": 3}", ": 3.001}"),
    (": 4}", ": 4.001}"),
    // These pairs would read the same if the fields were run together.
    (`5, "timeout_seconds": 1`, `5.001, "timeout_seconds": 0.1`),
    (`5, "timeout_seconds": 1`, `0.5, "timeout_seconds": 1.1`),
    (`7400", "lease_seconds": 2`, `7401", "lease_seconds": 2`),
    (`7400", "lease_seconds": 2`, `740", "lease_seconds": 12`),
  ]

  rearranged = [trio, file_of([north, east]), file_of([north, south, east])]
  expect_all_differ(changes.map(((from, to)) => trio.replace(from, to)) + rearranged)
}

test "so does one at the very end of the largest ring" {
  largest = long_file(256)
  expect_all_differ([
    largest,
    long_file(255),
    largest.replace("b255", "c255"),
    largest.replace("::256", "::257"),
    largest.replace(": 1}]", ": 2}]"),
  ])
}

test "how the file is laid out doesn't" {
  same: List<Text> = [
    trio.replace(" ", "\n  "),
    trio.replace(": 2}", ": 2.000}"),
    trio.replace(`"margin_seconds": 5, "timeout_seconds": 1, `, ""),
    trio.replace(north, `{"lease_seconds": 2, "address": "10.0.0.2:7400", "name": "north"}`),
  ]

  for file in same {
    expect file != trio and config_of(file).fingerprint == config_of(trio).fingerprint
  }

  expect config_of(long_file(2).replace("fd00::", "FD00:0::")).fingerprint
    == config_of(long_file(2)).fingerprint
}

test "a ring file gives its blocks in order, with times in milliseconds" {
  timed = config_of(trio.replace(": 5,", ": 7.5,").replace(": 1,", ": 0.25,"))
  blocks: List<Block> = [
    Block { name: "north", lease: 2000 },
    Block { name: "east", lease: 3000 },
    Block { name: "south", lease: 4000 },
  ]

  expect timed.ring == Ring { blocks, margin: 7500, timeout: 250 }
  expect timed.addresses.map(address => address.port) == [7400, 7401, 7402]
}

test "a ring file may reach each limit" {
  name = "azAZ09-_".repeat(8)
  file = trio.replace("north", name).replace("east", "e").replace(": 5,", ": 0.001,")
  widest = config_of(
    file.replace(": 1,", ": 0.05,").replace(": 2}", ": 2592000}").replace(": 3}", ": 0.001}")
  ).ring

  expect widest.blocks[0] == Block { name, lease: 2_592_000_000 }
  expect widest.blocks[1] == Block { name: "e", lease: 1 }
  expect widest.margin == 1 and widest.timeout == 50
}

test "--lease may reach each limit of lease_seconds, if the ring file does" {
  widest = config_of(trio.replace(": 3}", ": 2592000}")).ring
  expect ["0.001", "0.25", "1800", "2592000"].map(seconds => parse_lease(seconds, widest))
    == [1, 250, 1_800_000, 2_592_000_000]
  expect parse_lease(each("", "0.0009", "2592000.001"), widest) fails settings.Invalid { .. }
}
