// Owners have names so that a viewer can follow their fortunes.

const names: List<Text> = [
  "Figaro", "Delilah", "Sweeney", "Mabel", "Vidal", "Pearl", "Buzz", "Odette", "Floyd", "Marcel",
  "Truvy", "Bob", "Pixie", "Otis", "Coral", "Barnaby", "Dot", "Elvis", "Hattie", "Ivor",
  "June", "Kip", "Lulu", "Monty", "Nell", "Quiff", "Rita", "Sid", "Tuft", "Winnie",
]

pub fn name_of(owner: Size) -> Text {
  (name, generation) = (names[owner % names.size], owner / names.size + 1)
  if generation == 1 { name } else { "{name} {generation}" }
}

expect name_of(7) == "Odette"
expect name_of(37) == "Odette 2"
