{
  "hull": {
    "size": { "length_m": 80, "width_m": 22, "height_m": 12 },
    "weight_kg": 9286200,
    "center_of_gravity": { "forward_m": 0, "starboard_m": 0, "up_m": 8.6 },
    "water_kg_per_m3": 1005
  },
  "limits": { "min_gm_m": 0.5, "max_lean_deg": 6 },
  "tanks": [
    {
      "name": "port",
      "size": { "length_m": 25, "width_m": 3, "height_m": 8 },
      "floor_center": { "forward_m": 0, "starboard_m": -9.5, "up_m": 1.5 },
      "liters": 300000
    },
    {
      "name": "starboard",
      "size": { "length_m": 25, "width_m": 3, "height_m": 8 },
      "floor_center": { "forward_m": 0, "starboard_m": 9.5, "up_m": 1.5 },
      "liters": 300000
    },
    {
      "name": "bow",
      "size": { "length_m": 6, "width_m": 10, "height_m": 7 },
      "floor_center": { "forward_m": 36, "starboard_m": 0, "up_m": 1.5 },
      "liters": 150000
    },
    {
      "name": "stern",
      "size": { "length_m": 6, "width_m": 10, "height_m": 7 },
      "floor_center": { "forward_m": -36, "starboard_m": 0, "up_m": 1.5 },
      "liters": 210000
    },
    {
      "name": "bottom-fore",
      "size": { "length_m": 12, "width_m": 20, "height_m": 1.5 },
      "floor_center": { "forward_m": 6, "starboard_m": 0, "up_m": 0 },
      "liters": 360000
    },
    {
      "name": "bottom-aft",
      "size": { "length_m": 12, "width_m": 20, "height_m": 1.5 },
      "floor_center": { "forward_m": -6, "starboard_m": 0, "up_m": 0 },
      "liters": 0
    }
  ],
  "pumps": [
    { "name": "heeling", "liters_per_second": 4000, "tanks": ["port", "starboard"] },
    { "name": "trimming", "liters_per_second": 2000, "tanks": ["bow", "stern"] },
    {
      "name": "service",
      "liters_per_second": 500,
      "tanks": ["port", "starboard", "stern", "bottom-fore", "bottom-aft"]
    }
  ]
}
