[
  {
    "id": "P1", "type_name": "leaf-24", "cell_count": 2, "temperature_c": 10, "capacity_ah": 47,
    "cells": [{"resistance_mohm": 2.0, "voltage_v": 3.85}, {"resistance_mohm": 2.1, "voltage_v": 3.85}]
  },
  {
    "id": "P2", "type_name": "leaf-24", "cell_count": 2, "temperature_c": 10, "capacity_ah": 46,
    "cells": [{"resistance_mohm": 2.1, "voltage_v": 3.84}, {"resistance_mohm": 2.2, "voltage_v": 3.85}]
  },
  {
    "id": "P3", "type_name": "leaf-24", "cell_count": 2, "temperature_c": 10, "capacity_ah": 36,
    "cells": [{"resistance_mohm": 2.2, "voltage_v": 3.84}, {"resistance_mohm": 3.1, "voltage_v": 3.78}]
  },
  {
    "id": "P4", "type_name": "leaf-24", "cell_count": 2, "temperature_c": 10, "capacity_ah": 46.5,
    "cells": [{"resistance_mohm": 2.0, "voltage_v": 3.86}, {"resistance_mohm": 2.05, "voltage_v": 3.85}]
  }
]
