// The file in which a controller keeps the pauses and the turn.
import bytes { Bytes }
import io
import settings
import sha256
import ./config { Config }
import ./keeper { State }
import ./level { Level }
import ./message { Turn }
import ./pauses { Pauses }
import ./ring { Place }

const checksum_size = 32

// The file holds this, and then its SHA-256. That doesn't use the key, so a new key keeps the file.
data Contents {
  block: Text,
  fingerprint: u64,  // of the ring file that the turn was numbered under
  last_watered: Turn = 0,
  ring_level: Level = 0,
  block_levels: Map<Text, Level> = Map(),  // including those of blocks that have left the ring
}

Contents is Bytes { is_saved = true }

pub type StateFile { path: Path, names: List<Text>, contents: Contents }

// Creates the file if it's missing, and otherwise only reads it.
pub fn open(path: Path, config: Config, place: Place) -> StateFile {
  names: List<Text> = config.ring.blocks.map(block => block.name)
  fresh = Contents { block: names[place], fingerprint: config.fingerprint }
  found = read_or_create(path, encode(fresh)) catch io.Error(e) {
    fail settings.invalid("--state", "{e}")
  }

  var contents = decode(found) else fail settings.invalid("--state", "the file is damaged")
  if contents.block != fresh.block {
    fail settings.invalid("--state", "the file belongs to the block {contents.block}")
  }

  if contents.fingerprint != config.fingerprint {
    contents.fingerprint = config.fingerprint
    contents.last_watered = 0
  }

  StateFile { path, names, contents }
}

// Returns what the file held when it was opened.
pub fn StateFile.state(self) -> State {
  blocks = @names.map(name => @contents.block_levels.get(name) else 0)
  State {
    pauses: Pauses { ring: @contents.ring_level, blocks },
    last_watered: @contents.last_watered,
  }
}

// A power cut leaves the old file or the new one, and once this has returned, the new one.
pub fn StateFile.save(self, state: State) {
  var contents = Contents {
    ..@contents,
    last_watered: state.last_watered,
    ring_level: state.pauses.ring,
  }

  for place, level in state.pauses.blocks {
    if level > 0 { contents.block_levels[@names[place]] = level }
  }

  io.save(@path, encode(contents))
}

fn read_or_create(path: Path, fresh: [u8]) -> List<u8> {
  // Reading a named pipe would wait for a writer.
  if io.stat(path) is some(stat) and stat.kind is not :file {
    fail settings.invalid("--state", "it isn't a regular file")
  }

  io.read(path) catch io.Error { reason: :missing, .. } {
    io.save_new(path, fresh)
    copy fresh
  }
}

fn encode(contents: Contents) -> List<u8> {
  body = bytes.encode(contents)
  concat([body, sha256.sha256(body)])
}

fn decode(file: [u8]) -> Contents? {
  size = file.size - checksum_size
  if size < 0 or sha256.sha256(file[..size])[..] != file[size..] { return none }
  bytes.try_decode<Contents>(file[..size])
}
