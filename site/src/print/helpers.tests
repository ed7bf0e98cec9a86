import ./sheet { Sheet }

// The pictures at the three promised sizes, and on a tall phone and a tablet.
pub const sheets = [
  Sheet { width: 880.0, height: 529.0, pixel_ratio: 1.0 },
  Sheet { width: 532.0, height: 206.0, pixel_ratio: 1.0 },
  Sheet { width: 276.0, height: 301.0, pixel_ratio: 1.0 },
  Sheet { width: 722.0, height: 1120.0, pixel_ratio: 2.0 },
  Sheet { width: 1480.0, height: 1500.0, pixel_ratio: 2.0 },
]
