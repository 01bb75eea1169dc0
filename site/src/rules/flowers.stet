// The six flowers, each of which has a patch to itself.

pub type Channel = Int where 0 <= it <= 255
pub data Color { red: Channel, green: Channel, blue: Channel }

pub fn rgb(red: Channel, green: Channel, blue: Channel) -> Color { Color { red, green, blue } }

// The flowers are made up, so that nobody knows when to expect them. Their honeys are all warm,
// since a cool one would turn a blend gray.
pub table Flower | title: Str   | honey: Color {
  moonclover     | "Moonclover" | rgb(250, 228, 124)
  emberpoppy     | "Emberpoppy" | rgb(204, 58, 24)
  duskbell       | "Duskbell"   | rgb(112, 38, 74)
  sunspur        | "Sunspur"    | rgb(246, 170, 14)
  blushwort      | "Blushwort"  | rgb(244, 126, 120)
  fenstar        | "Fenstar"    | rgb(132, 168, 44)
}
