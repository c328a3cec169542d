import ./ring { Block, Ring, Span }

// Returns a ring with a block for each lease, a timeout of 1 s and a margin of 2 s.
pub fn ring_of(leases: [Span]) -> Ring {
  blocks = List.filled_by(leases.size, i => Block { name: "block-{i + 1}", lease: leases[i] })
  Ring { blocks, margin: 2000, timeout: 1000 }
}
