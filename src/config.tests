import system { FakeDisk }
import ./ring_json { Entry, RingJson }

with Fs, Disk, FileInfo, FileControl = FakeDisk.new()

fn config_in(text: Str) -> Config {
  Fs.files["ring.json"] = copy text.bytes
  settings.load(() => read("ring.json"))
}

fn config_of(file: RingJson) -> Config { config_in(file.json()) }

const north: Entry = Entry { name: "north", address: "10.0.0.2:7400", lease: "2" }
const east: Entry = Entry { name: "east", address: "10.0.0.3:7401", lease: "3" }
const south: Entry = Entry { name: "south", address: "10.0.0.4:7402", lease: "4" }
const trio: RingJson = RingJson { blocks: [north, east, south], margin: "5", timeout: "1" }

// Returns a file with this many blocks, on IPv6.
fn long_file(size: Size, network: Str = "fd00") -> RingJson {
  trio.with_blocks(List.filled_by(size, i => {
    Entry { name: "b{i}", address: "[{network}::{i + 1}]:7400", lease: "1" }
  }))
}

fn expect_all_differ(files: [RingJson]) {
  expect Set.of(files.map(file => config_of(file).fingerprint)).size == files.size
}

test "any difference between two ring files changes the fingerprint" {
  expect_all_differ([
    trio,
    trio.with_blocks([north, east]),
    trio.with_blocks([north, south, east]),
    trio.with_margin("5.001"),
    trio.with_timeout("1.001"),
    trio.with_margin("1").with_timeout("5"),
    trio.with_name("north", "North"),
    trio.with_name("east", "eas"),
    trio.with_name("south", "south-2"),
    trio.with_address("north", "10.0.1.2:7400"),
    trio.with_address("east", "10.0.0.33:7401"),
    trio.with_address("south", "11.0.0.4:7402"),
    trio.with_address("north", "10.0.0.2:7500"),
    trio.with_address("east", "10.0.0.3:7501"),
    trio.with_address("south", "10.0.0.4:7502"),
    trio.with_lease("north", "2.001"),
    trio.with_lease("east", "3.001"),
    trio.with_lease("south", "4.001"),
    // These pairs would read the same if the fields were run together.
    trio.with_margin("5.001").with_timeout("0.1"),
    trio.with_margin("0.5").with_timeout("1.1"),
    trio.with_address("north", "10.0.0.2:7401"),
    trio.with_address("north", "10.0.0.2:740").with_lease("north", "12"),
  ])
}

test "so does one at the very end of the largest ring" {
  largest = long_file(256)
  expect_all_differ([
    largest,
    long_file(255),
    largest.with_name("b255", "c255"),
    largest.with_address("b255", "[fd00::257]:7400"),
    largest.with_lease("b255", "2"),
  ])
}

test "how the file is laid out doesn't" {
  usual = trio.json()
  north_backward = `{"lease_seconds": 2, "address": "10.0.0.2:7400", "name": "north"}`
  same: List<Text> = [
    usual.replace(" ", "\n  "),
    usual.replace(north.json(), north_backward),
    trio.with_lease("north", "2.000").json(),
    RingJson { ..trio, margin: none, timeout: none }.json(),
  ]

  for text in same {
    expect text != usual and config_in(text).fingerprint == config_of(trio).fingerprint
  }

  expect config_of(long_file(2, "FD00:0")).fingerprint == config_of(long_file(2)).fingerprint
}

test "a ring file gives its blocks in order, with times in milliseconds" {
  timed = config_of(trio.with_margin("7.5").with_timeout("0.25"))
  blocks: List<Block> = [
    Block { name: "north", lease: 2000 },
    Block { name: "east", lease: 3000 },
    Block { name: "south", lease: 4000 },
  ]

  expect timed.ring == Ring { blocks, margin: 7500, timeout: 250 }
  expect timed.addresses.map(address => address.port) == [7400, 7401, 7402]
}

test "a ring file may reach each limit" {
  name = "azAZ09-_".repeat(8)
  blocks: List<Entry> = [
    Entry { ..north, name, lease: "2592000" },
    Entry { ..east, name: "e", lease: "0.001" },
    south,
  ]
  widest = config_of(RingJson { blocks, margin: "0.001", timeout: "0.05" }).ring
  expect widest.blocks[0] == Block { name, lease: 2_592_000_000 }
  expect widest.blocks[1] == Block { name: "e", lease: 1 }
  expect widest.margin == 1 and widest.timeout == 50
}

test "--lease may reach each limit of lease_seconds, if the ring file does" {
  widest = config_of(trio.with_lease("east", "2592000")).ring
  expect ["0.001", "0.25", "1800", "2592000"].map(seconds => parse_lease(seconds, widest))
    == [1, 250, 1_800_000, 2_592_000_000]
  expect parse_lease(each("", "0.0009", "2592000.001"), widest) fails settings.Invalid { .. }
}
