{
  "piece": {"mark": "N-1", "project": "", "section": "", "length": 6000},
  "joints": [
    [1, {
      "setup": {"detail": "lifting_lug", "distance": 1000, "plates": {"first": 20.0, "second": 20.0}},
      "attempts": [{"weld": {
        "extent": "whole", "procedure": "wps_301", "welder": "okafor", "day": "2027-01-04", "position": "flat",
        "passes": [{"current": 190, "voltage": 23.0, "speed": 150}]
      }, "inspection": null}]
    }],
    [2, {
      "setup": {"detail": "cover_plate", "distance": 2000, "plates": {"first": 19.0, "second": 11.0}},
      "attempts": [{"weld": {
        "extent": "whole", "procedure": "wps_401", "welder": "tanaka", "day": "2027-01-04", "position": "flat",
        "passes": [{"current": 560, "voltage": 31.0, "speed": 480}]
      }, "inspection": null}]
    }],
    [3, {
      "setup": {"detail": "shear_tab", "distance": 3000, "plates": {"first": 14.0, "second": 10.0}},
      "attempts": [{"weld": {
        "extent": "whole", "procedure": "wps_201", "welder": "novak", "day": "2027-01-04", "position": "flat",
        "passes": [{"current": 230, "voltage": 25.0, "speed": 400}]
      }, "inspection": null}]
    }]
  ],
  "release": null,
  "next_number": 4
}
