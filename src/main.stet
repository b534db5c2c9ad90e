// Back From the Dead Again: a bluffing duel between soap opera writers.
import ./cast { Face }

fn main() {
  Console.print("BACK FROM THE DEAD AGAIN")
  Console.print("Starring {cast.list_titles(Face.all)}.")
}
