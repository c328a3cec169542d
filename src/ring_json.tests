// Ring files as a grower would write them. The values are text, so that a test can give a bad one.

pub data Entry { name: Text, address: Text, lease: Text }

// A time that's none is left out of the file.
pub data RingJson { blocks: List<Entry>, margin: Text? = none, timeout: Text? = none }

// This is the address of the block's machine in a scene (machines.tests).
pub fn address_of(block: Char) -> Text { "10.0.0.{2 + Int(block) - Int('a')}:7400" }

// Returns a quick ring, in which each block is named by a letter.
pub fn file_of(blocks: Str, lease: Str = "1") -> RingJson {
  entries =
    blocks.char_list().map(block => Entry { name: "{block}", address: address_of(block), lease })
  RingJson { blocks: entries, margin: "0.2", timeout: "0.1" }
}

// A slower ring, in which each block has a lease of its own length.
pub const trio: RingJson =
  file_of("abc").with_lease("a", "2").with_lease("b", "3").with_margin("1").with_timeout("0.5")

// A ring of one, on the test's own machine.
pub const lone_ring: RingJson = RingJson {
  blocks: [Entry { name: "north", address: "127.0.0.1:8090", lease: "10" }],
}

pub fn RingJson.with_margin(self, seconds: Str) -> RingJson { RingJson { ..self, margin: seconds } }

pub fn RingJson.with_timeout(self, seconds: Str) -> RingJson {
  RingJson { ..self, timeout: seconds }
}

pub fn RingJson.with_blocks(self, take blocks: List<Entry>) -> RingJson {
  RingJson { ..self, blocks }
}

pub fn RingJson.with_name(self, block: Str, name: Str) -> RingJson {
  @with_entry(block, Entry { ..@entry(block), name })
}

pub fn RingJson.with_address(self, block: Str, address: Str) -> RingJson {
  @with_entry(block, Entry { ..@entry(block), address })
}

pub fn RingJson.with_lease(self, block: Str, seconds: Str) -> RingJson {
  @with_entry(block, Entry { ..@entry(block), lease: seconds })
}

// It has to be in whole seconds.
pub fn RingJson.lease_of(self, block: Str) -> Duration {
  Duration.from_seconds(@entry(block).lease.to_int() else panic("it's a whole number"))
}

fn RingJson.entry(self, block: Str) -> Entry {
  @blocks.first_where(entry => entry.name == block) else panic("the file lists the block")
}

fn RingJson.with_entry(self, block: Str, changed: Entry) -> RingJson {
  @with_blocks(@blocks.map(entry => if entry.name == block { changed } else { entry }))
}

pub fn RingJson.json(self) -> Text {
  var fields = List<Text>()
  if @margin is some(seconds) { fields.push("\"margin_seconds\": {seconds}") }
  if @timeout is some(seconds) { fields.push("\"timeout_seconds\": {seconds}") }
  fields.push("\"blocks\": [{@blocks.map(entry => entry.json()).join(", ")}]")
  "\{{fields.join(", ")}}"
}

pub fn Entry.json(self) -> Text {
  "\{\"name\": \"{@name}\", \"address\": \"{@address}\", \"lease_seconds\": {@lease}}"
}
