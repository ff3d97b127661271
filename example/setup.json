{
  "clearance": { "min": 40, "max": 80 },
  "housing": { "places": 12, "sizes": { "min": 61940, "max": 62060 } },
  "shaft": { "places": 12, "sizes": { "min": 59880, "max": 60000 } },
  "spacer": { "places": 12, "sizes": { "min": 1940, "max": 2060 } },
  "gauges": {
    "bore": { "measures": "housing", "error": 3, "master": 62000 },
    "length": { "measures": "shaft", "error": 3, "master": 60000 },
    "shim": { "measures": "spacer", "error": 2, "master": 2000 }
  }
}
