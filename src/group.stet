// A set of faces. There are so few of these that the game can try them all.
import ./cast { Face, cast_size }

pub const group_count: u8 = 1 << cast_size

type Bits = u8 where it < group_count

// It has a bit for each face, so the groups are numbered from 0 up to `group_count`.
pub data Group { bits: Bits }

pub const nobody = Group { bits: 0 }

pub fn Group.has(self, face: Face) -> Bool { ((@bits >> Int(face)) & 1) == 1 }
pub fn Group.size(self) -> Int { @bits.count_ones() }

// Returns the faces in alphabetical order.
pub fn Group.members(self) -> List<Face> {
  claim every face: Face { result.has(face) == @has(face) }

  Face.all.filter(face => @has(face))
}

pub spec fn just(member: Face) -> Group {
  claim every face: Face { result.has(face) == (face == member) }

  Group { bits: u8(1) << Int(member) }
}

pub spec fn union(a: Group, b: Group) -> Group {
  claim every face: Face { result.has(face) == (a.has(face) or b.has(face)) }
  claim result == a or result.size() > a.size()

  Group { bits: a.bits | b.bits }
}

// A claim about every Group would miss a set of faces that had none.
test "each of the 64 sets of faces is a group" {
  expect Set.of(List.filled_by(64, bits => Group { bits: Bits(bits) }.members())).size == 64
}

expect Face.all.map(face => face.title).is_sorted()
