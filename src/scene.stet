// The subjects of the paintings.

// The five parts of a scene are listed from the darkest to the lightest.
pub table Scene | title: Str          | parts: [Str; 5] {
  mist          | "Morning Mist"      | ["pine", "hill", "peak", "sun", "mist"]
  boat          | "Night Fishing"     | ["boat", "sail", "shore", "moon", "river"]
  bamboo        | "Bamboo After Rain" | ["leaves", "stalk", "rock", "grove", "rain"]
  temple        | "Mountain Temple"   | ["roofs", "cliff", "walls", "peak", "clouds"]
  tea           | "Tea for One"       | ["teapot", "cup", "table", "steam", "window"]
  heron         | "The Patient Heron" | ["heron", "reeds", "fish", "sun", "pond"]
}
