import json { Json }

// A mineral's color where it lies thickly, where it lies thinly, and where it has bled into the
// stone.
pub table Mineral | label: Str  | thick: u32 | thin: u32 | halo: u32 {
  manganese       | "Manganese" | 0x14100f   | 0x4d3420  | 0xb9792f
  iron            | "Iron"      | 0x45130a   | 0x9c4418  | 0xdb8a2e
  malachite       | "Malachite" | 0x06291f   | 0x1f7355  | 0x6fb596
  azurite         | "Azurite"   | 0x0b1440   | 0x27509e  | 0x74a9b8
}

pub Mineral is Json
