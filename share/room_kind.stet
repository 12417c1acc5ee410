// A room's kind chooses its picture.
pub table RoomKind | label: Str {
  entrance         | "Entrance"
  living           | "Living room"
  tatami           | "Tatami room"
  kitchen          | "Kitchen"
  bath             | "Bath"
  toilet           | "Toilet"
  bedroom          | "Bedroom"
  outside          | "Balcony or garden"
  other            | "Something else"
}
