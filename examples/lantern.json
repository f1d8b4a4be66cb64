{
  "name": "Comet Lantern",
  "nights": 120,
  "comet": {
    "perihelion_au": 0.4,
    "eccentricity": 0.995,
    "inclination_deg": 35,
    "ascending_node_deg": 30,
    "perihelion_argument_deg": 5,
    "perihelion_day": 55
  },
  "planet": { "perihelion_au": 0.983, "eccentricity": 0.017 },
  "dust": { "smallest_microns": 0.6, "largest_microns": 30 },
  "outbursts": [{ "day": 51.5, "grains": 50000, "speed_m_s": 600 }]
}
