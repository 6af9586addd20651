// The machines that earlier versions dealt with another secret, in which some steps cancelled.
import ./machine { Level, Serial }

pub table was_replaced(level: Level, serial: Serial) -> Bool {
  :tricky   | _ => tricky.has(serial)
  :fiendish | _ => fiendish.has(serial)
  _         | _ => false
}

const tricky: List<Serial> = [
  82, 146, 220, 232, 280, 407, 411, 422, 530, 635, 651, 679, 764, 780, 844, 892, 894, 1222, 1325,
  1615, 1760, 1843, 1905, 2031, 2053, 2079, 2095, 2122, 2285, 2335, 2505, 2719, 2903, 3001, 3204,
  3232, 3267, 3394, 3402, 3404, 3415, 3451, 3454, 3608, 3773, 3798, 3877, 3969, 3988, 4045, 4075,
  4076, 4181, 4229, 4362, 4420, 4634, 4662, 4703, 4778, 4786, 4847, 4941, 5076, 5250, 5271, 5326,
  5418, 5549, 5796, 5896, 6050, 6061, 6368, 6468, 6507, 6549, 6573, 6584, 7373, 7399, 7500, 7501,
  7532, 7577, 7622, 7701, 8205, 8321, 8339, 8658, 8696, 8761, 8846, 9180, 9191, 9397, 9579, 9858,
  9906, 9959,
]

const fiendish: List<Serial> = [
  28, 100, 163, 191, 192, 475, 554, 633, 776, 832, 865, 873, 975, 991, 1019, 1038, 1071, 1111, 1163,
  1234, 1272, 1352, 1424, 1442, 1630, 1643, 1724, 1744, 1773, 1873, 1907, 1983, 2060, 2201, 2291,
  2300, 2384, 2388, 2402, 2470, 2569, 2656, 2762, 2775, 2931, 2980, 3105, 3140, 3329, 3349, 3359,
  3384, 3491, 3617, 3685, 3737, 3806, 4020, 4083, 4085, 4111, 4131, 4135, 4380, 4458, 4481, 4528,
  4553, 4608, 4636, 4647, 4677, 4754, 4766, 5046, 5088, 5126, 5134, 5211, 5220, 5243, 5245, 5388,
  5389, 5396, 5419, 5454, 5466, 5548, 5659, 5712, 5744, 5787, 5856, 5977, 6066, 6131, 6144, 6165,
  6166, 6239, 6295, 6302, 6396, 6477, 6571, 6667, 6705, 6715, 6720, 6752, 6896, 7177, 7180, 7216,
  7239, 7271, 7311, 7350, 7388, 7457, 7526, 7626, 7644, 7819, 7844, 7882, 7910, 7979, 8032, 8066,
  8098, 8138, 8388, 8458, 8583, 8598, 8625, 8774, 8850, 9012, 9061, 9103, 9133, 9272, 9325, 9362,
  9483, 9498, 9627, 9635, 9656, 9757, 9771, 9778, 9823, 9854, 9876, 9919, 9998,
]

expect tricky.size == 101 and fiendish.size == 160
