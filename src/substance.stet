// How things take in heat and pass it on, in round figures from handbooks.

pub data Substance {
  conductivity: Int,  // milliwatts per meter and kelvin
  capacity: Int,      // joules per cubic meter and kelvin
}

pub const ice = Substance { conductivity: 2_200, capacity: 1_930_000 }
pub const foam = Substance { conductivity: 35, capacity: 40_000 }

// What an object can be made of. Metal is stainless steel. Copper would need far shorter steps of
// time, and a small find of either is at much the same temperature all through.
pub table Material | substance: Substance {
  metal            | Substance { conductivity: 16_000, capacity: 3_800_000 }
  stone            | Substance { conductivity: 2_500, capacity: 2_200_000 }
  glass            | Substance { conductivity: 1_000, capacity: 2_000_000 }
  shell            | Substance { conductivity: 2_000, capacity: 2_300_000 }
  bone             | Substance { conductivity: 400, capacity: 2_400_000 }
  plastic          | Substance { conductivity: 200, capacity: 1_600_000 }
  wood             | Substance { conductivity: 150, capacity: 1_000_000 }
}
