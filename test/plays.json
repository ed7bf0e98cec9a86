[
  {
    "places": [4, 11, 13, 14],
    "drops": [[1100, 1200], [900, 1300], [300, 1400], [900, 1700]]
  },
  {
    "places": [4, 12],
    "drops": [[1100, 1200], [700, 1800]]
  },
  {
    "places": [3, 9],
    "drops": [[1100, 1300], [900, 1200]]
  },
  {
    "places": [5, 14],
    "drops": [[1300, 1300], [1700, 2000]]
  },
  {
    "places": [0, 1, -1, 0, 1, 0],
    "drops": [[1000, 1100], [400, 800], [300, 800], [1100, 1200], [300, 1000], [100, 1100]]
  },
  {
    "places": [0, -6, -14, 6, 14],
    "drops": [[1000, 1200], [400, 1300], [300, 1400], [200, 1300], [1100, 1700]]
  },
  {
    "places": [0, 0, 0, 0, 0, 0, 0, 0, 0, 0, 0, 0, 0, 0, 0, 0, 0, 0, 0, 0],
    "drops": [
      [1000, 1100], [400, 1000], [900, 1500], [200, 900], [600, 1000], [1000, 1000], [0, 1600],
      [100, 1400], [1000, 1400], [200, 1200], [1000, 1100], [400, 1200], [600, 1600], [0, 2900],
      [100, 2300], [100, 1200], [1100, 1300], [200, 1300], [800, 1700], [400, 1700]
    ]
  }
]
