// A room's kind chooses its picture, and the surfaces that it starts with.
pub table RoomKind | label: Str          | usual_surfaces: [Str] {
  entrance         | "Entrance"          | ["Door", "Shoe cupboard", "Floor"]
  living           | "Living room"       | ["Ceiling", "Windows", "Shelves", "Floor"]
  tatami           | "Tatami room"       | ["Ceiling", "Shoji", "Tatami"]
  kitchen          | "Kitchen"           | ["Range hood", "Stove", "Sink", "Floor"]
  bath             | "Bath"              | ["Ceiling", "Walls", "Tub", "Floor"]
  toilet           | "Toilet"            | ["Walls", "Bowl", "Floor"]
  bedroom          | "Bedroom"           | ["Ceiling", "Windows", "Bedding", "Floor"]
  outside          | "Balcony or garden" | ["Railing", "Ground"]
  other            | "Something else"    | ["Ceiling", "Walls", "Floor"]
}
