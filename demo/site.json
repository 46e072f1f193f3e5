{
  "cells": {
    "bald-ridge": "high",
    "pine-saddle": "extreme",
    "dry-creek": "very_high",
    "oak-flats": "moderate",
    "lake-shore": "low",
    "hidden-gulch": "moderate"
  },
  "cameras": {
    "north": {
      "url": "http://127.0.0.1:8700/north",
      "views": [
        {"preset": 1, "cells": ["bald-ridge"]},
        {"preset": 2, "cells": ["pine-saddle", "dry-creek"]}
      ]
    },
    "south": {
      "url": "http://127.0.0.1:8700/south",
      "views": [
        {"preset": 1, "cells": ["pine-saddle"]},
        {"preset": 2, "cells": ["oak-flats", "lake-shore"]}
      ]
    },
    "west": {
      "url": "http://127.0.0.1:8700/west",
      "views": [
        {"preset": 1, "cells": ["dry-creek"]},
        {"preset": 2, "cells": ["oak-flats"]}
      ]
    }
  },
  "tuning": {"settle_seconds": 1, "move_timeout_seconds": 4, "recheck_seconds": 5}
}
