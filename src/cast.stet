// The faces that the writers share. Several faces may turn out to be one person.
import ./prose

pub table Sex | parent: Str | child: Str | sibling: Str | aunt: Str {
  woman       | "mother"    | "daughter" | "sister"     | "aunt"
  man         | "father"    | "son"      | "brother"    | "uncle"
}

// No two titles start with the same letter, so a player can type just the initial. `looks` is the
// age that a family tree aims for, where the plot leaves it open.
pub table Face | title: Str | sex: Sex | looks: Age {
  blair        | "Blair"    | :woman   | 34
  celeste      | "Celeste"  | :woman   | 27
  delphine     | "Delphine" | :woman   | 52
  rex          | "Rex"      | :man     | 23
  thorne       | "Thorne"   | :man     | 38
  victor       | "Victor"   | :man     | 61
}

pub const cast_size = 6
pub const pair_count = cast_size * cast_size  // This counts both orders, and a face with itself.

pub const youngest = 18
pub const oldest = 99
pub const age_count = oldest - youngest + 1

// A parent is at least this many years older than their child.
pub const generation = 18

pub type Age = Int where youngest <= it <= oldest

// Lists the titles as a sentence would: "Blair, Rex and Victor".
pub fn list_titles(faces: [Face]) -> Text { prose.list(faces.map(face => "{face.title}")) }

expect Face.all.size == cast_size
expect Set.of(Face.all.map(face => face.title[0])).size == cast_size
expect list_titles([:rex]) == "Rex"
expect list_titles([:blair, :rex, :victor]) == "Blair, Rex and Victor"
