// Reads and checks the grower's ring file, key and --lease.
import addr
import json { Json }
import settings
import sha256
import system
import time
import ./ring { Block, Ring, Span, max_blocks, max_span, min_timeout }

const max_name_size = 64
const min_key_size = 16
const name_bytes = ascii_set_where(c => c is 'a'..='z' | 'A'..='Z' | '0'..='9' | '-' | '_')

type Name = Text
  where 1 <= it.size <= max_name_size and it.bytes.all(c => name_bytes.has(c)),
    "must be 1 to 64 letters, digits, hyphens or underscores"

type ExactSeconds = Decimal(3)

data BlockEntry is Json { name: Name, address: system.Setting, lease_seconds: time.Seconds }

data RingFile is Json {
  blocks: List<BlockEntry>,
  margin_seconds: time.Seconds = 5s,
  timeout_seconds: time.Seconds = 1s,
}

pub data Config {
  ring: Ring,
  addresses: List<settings.Peer>,
  fingerprint: u64,  // differs if anything but the file's layout does
} where addresses.size == ring.blocks.size

pub fn read_key() -> settings.Secret {
  key = settings.secret("RING_KEY") else fail settings.invalid("RING_KEY", "it isn't set")
  if key.expose().size < min_key_size {
    fail settings.invalid("RING_KEY", "it needs at least {min_key_size} characters")
  }

  key
}

// A controller that restarts waits out only the ring file's longest lease, so with a longer one,
// two valves could be open at once.
pub fn parse_lease(seconds: Str, ring: Ring) -> Span {
  claim if succeeds {
    any block in ring.blocks { result <= block.lease }
  }

  longest = ring.longest_lease()
  if ExactSeconds.read(seconds) is some(lease) and 1 <= lease.units <= longest {
    return lease.units
  }

  most = ExactSeconds.units(longest).text().without_trailing_zeros()
  fail settings.invalid(
    "--lease",
    "must be from 0.001 to {most} seconds (the ring file's longest lease), in whole milliseconds",
  )
}

// Call this inside `settings.load`, which lets the file name addresses.
pub fn read(path: Path) -> Config {
  file = settings.read_json<RingFile>(path)
  if not (1 <= file.blocks.size <= max_blocks) {
    fail settings.invalid("blocks", "there must be 1 to {max_blocks}")
  }

  var blocks = List<Block>(), addresses = List<settings.Peer>(), endpoints = List<addr.Endpoint>()
  for entry in file.blocks {
    name = entry.name
    if blocks.any(block => block.name == name) {
      fail settings.invalid("name", "two blocks are named {name}")
    }

    endpoint = endpoint_of(entry)
    if endpoints.has(endpoint) {
      fail settings.invalid("address", "two blocks are at {endpoint}")
    }

    if endpoints.any(other => (other.address is :v4(_)) != (endpoint.address is :v4(_))) {
      fail settings.invalid("address", "a ring can't mix IPv4 and IPv6")
    }

    endpoints.push(endpoint)
    addresses.push(settings.parse_peer(entry.address) else fail bad_address(name))
    blocks.push(Block { name, lease: span_of("lease_seconds", entry.lease_seconds, 1) })
  }

  margin = span_of("margin_seconds", file.margin_seconds, 1)
  timeout = span_of("timeout_seconds", file.timeout_seconds, min_timeout)
  ring = Ring { blocks, margin, timeout }
  Config { ring, addresses, fingerprint: fingerprint_of(ring, endpoints) }
}

// The records are taken apart, so that this won't compile if a new field is left out.
fn fingerprint_of(ring: Ring, endpoints: [addr.Endpoint]) -> u64 {
  Ring { blocks, margin, timeout } = ring
  var text = "{margin} {timeout}\n"
  for place, block in blocks {
    Block { name, lease } = block
    text.add("{name} {endpoints[place]} {lease}\n")
  }

  sha256.sha256(text).be64(0) else panic("a hash has 32 bytes")
}

// Host names aren't allowed, since each send would wait for a lookup while a lease is running.
fn endpoint_of(entry: BlockEntry) -> addr.Endpoint {
  endpoint = addr.parse_endpoint(entry.address) else fail bad_address(entry.name)
  if endpoint.port == 0 or endpoint.address.scope() is :unspecified | :multicast {
    fail bad_address(entry.name)
  }

  endpoint
}

fn bad_address(name: Str) -> settings.Invalid {
  settings.invalid("address", "{name} needs an IP address and a port, such as 10.0.0.5:7400")
}

fn span_of(field: Literal, duration: Duration, least: Span) -> Span {
  ms = duration.ms()
  if not (least <= ms <= max_span) or duration != Duration.from_ms(ms) {
    fail settings.invalid(
      field,
      "must be from {Duration.from_ms(least)} to 30 days, in whole milliseconds",
    )
  }

  ms
}
