{
  "station": "Front subframe",
  "diagram": [
    "╭────────────────────────╮",
    "│ [A1]   [B1][B2]   [A2] │",
    "╰─╮    ╭──────────╮    ╭─╯",
    "╭─╯    ╰──────────╯    ╰─╮",
    "│ [A3]   [B3][B4]   [A4] │",
    "╰────────────────────────╯"
  ],
  "joints": [
    {
      "name": "M12 body mount",
      "bolts": ["A1", "A2", "A3", "A4"],
      "limits": {
        "seat_torque": 15, "target_torque": 90, "max_torque": 104,
        "min_rundown": 720, "max_rundown": 1800, "max_drag": 7, "seating_angle": 40,
        "min_rise": 60, "max_rise": 110, "max_fall": 8, "min_final_slope": 0.3,
        "rehit_angle": 15, "play": 2, "max_step": 10
      }
    },
    {
      "name": "M10 rack clamp",
      "bolts": ["B1", "B2", "B3", "B4"],
      "limits": {
        "seat_torque": 8, "target_torque": 45, "max_torque": 52,
        "min_rundown": 540, "max_rundown": 1440, "max_drag": 4, "seating_angle": 30,
        "min_rise": 40, "max_rise": 80, "max_fall": 4, "min_final_slope": 0.2,
        "rehit_angle": 15, "play": 2, "max_step": 10
      }
    }
  ]
}
