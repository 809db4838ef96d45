// The six families that breed in the pond. Each has its own corner of it, and its own color.
import shading { Vec2, vec2 }

pub table Family | label: Str | color: u32 | x: F32 | y: F32 {
  amber          | "Amber"    | 0xffcc22   | 24     | 47
  rose           | "Rose"     | 0xff6fc0   | 49     | 31
  violet         | "Violet"   | 0xa058ff   | 69     | 29
  cobalt         | "Cobalt"   | 0x2a6cff   | 51     | 50
  ember          | "Ember"    | 0xff4a26   | 71     | 47
  pearl          | "Pearl"    | 0xf4efe6   | 87     | 57
}

pub fn Family.nest(self) -> Vec2 { vec2(@x, @y) }
