{
  "name": "Comet NEOWISE",
  "nights": 110,
  "comet": {
    "perihelion_au": 0.2947,
    "eccentricity": 0.9992,
    "inclination_deg": 128.94,
    "ascending_node_deg": 61.01,
    "perihelion_argument_deg": 37.28,
    "perihelion_day": 63.68
  },
  "planet": {
    "perihelion_au": 0.9833,
    "eccentricity": 0.0167,
    "perihelion_argument_deg": 102.9,
    "perihelion_day": -117.5
  },
  "dust": { "smallest_microns": 0.6, "largest_microns": 30 },
  "site": { "latitude_deg": 52 }
}
