// The six flowers, each of which has a patch to itself.

pub type Channel = Int where 0 <= it <= 255
pub data Color { red: Channel, green: Channel, blue: Channel }

pub fn rgb(red: Channel, green: Channel, blue: Channel) -> Color { Color { red, green, blue } }

// The flowers are made up, so that nobody knows when to expect them.
pub table Flower | title: Str   | honey: Color {
  moonclover     | "Moonclover" | rgb(250, 228, 150)
  emberpoppy     | "Emberpoppy" | rgb(204, 58, 24)
  duskbell       | "Duskbell"   | rgb(112, 56, 140)
  sunspur        | "Sunspur"    | rgb(246, 170, 14)
  blushwort      | "Blushwort"  | rgb(244, 126, 150)
  fenstar        | "Fenstar"    | rgb(64, 164, 140)
}
