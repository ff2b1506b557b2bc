import sha256
import ./point { Point }

// Stands for a region's corners, in their order. A reading keeps this and not the corners, so it's
// as small and as quick to compare for a coast as for a square.
internal type Fingerprint { digest: [u8; 32] }

internal fn Fingerprint.new(outline: [Point], holes: [List<Point>]) -> Fingerprint {
  var bytes = List<u8>()
  put_ring(edit bytes, outline)
  for hole in holes { put_ring(edit bytes, hole) }
  Fingerprint { digest: sha256.sha256(bytes) }
}

fn put_ring(edit bytes: List<u8>, ring: [Point]) {
  bytes.put_le64(u64(ring.size))
  for corner in ring {
    bytes.put_le64(bits_of(corner.x))
    bytes.put_le64(bits_of(corner.y))
  }
}

// 0 and -0 are equal, though their bits aren't.
fn bits_of(coordinate: F64) -> u64 {
  if coordinate == 0.0 { 0 } else { coordinate.bits() }
}
