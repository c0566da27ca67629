// Tunes, and grooves as the ring of each beat. Rings count from 0 at the rim.
export const lullabyTune = "ECDG––ECDG––E–DG–EGEDC"
export const lullabyAnswer = [0, 0, 0, 0, 0, 0, 1, 2, 3, 3, 3, 4, 4, 5, 4, 5, 4, 4, 4, 4, 4, 5, 6]

export const carillonTune = "C–DF–GD–EG–AA–AG–FA–AG–FE––DCDC–DF–GC–ED–CFEDC"
export const carillonAnswer = [
  0, 1, 0, 1, 0, 1, 2, 1, 1, 0, 1, 2, 3, 4, 4, 3, 3, 2, 3, 4, 3, 3, 4, 4,
  5, 5, 6, 6, 6, 6, 6, 7, 7, 7, 8, 8, 8, 7, 7, 8, 8, 8, 8, 8, 8, 8, 9,
]

// A groove that keeps to the first ring for a lap, then to the second, and so on.
export const ringByRing = (beats, spokes) => Array.from({ length: beats }, (_, beat) => Math.floor(beat / spokes))
