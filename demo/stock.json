[
  {
    "id": "S1", "type_name": "leaf-24", "cell_count": 2, "temperature_c": 10, "capacity_ah": 47.5,
    "cells": [{"resistance_mohm": 1.9, "voltage_v": 3.85}, {"resistance_mohm": 2.0, "voltage_v": 3.86}]
  },
  {
    "id": "S2", "type_name": "leaf-24", "cell_count": 2, "temperature_c": 5, "capacity_ah": 43,
    "cells": [{"resistance_mohm": 2.4, "voltage_v": 3.84}, {"resistance_mohm": 2.5, "voltage_v": 3.85}]
  },
  {
    "id": "S3", "type_name": "leaf-24", "cell_count": 2, "temperature_c": 25, "capacity_ah": 58,
    "cells": [{"resistance_mohm": 1.2, "voltage_v": 3.85}, {"resistance_mohm": 1.25, "voltage_v": 3.85}]
  },
  {
    "id": "S4", "type_name": "leaf-24", "cell_count": 2, "temperature_c": 10, "capacity_ah": 48,
    "cells": [{"resistance_mohm": 1.9, "voltage_v": 3.85}, {"resistance_mohm": 2.7, "voltage_v": 3.84}]
  },
  {
    "id": "S5", "type_name": "leaf-24", "cell_count": 2, "temperature_c": 10, "capacity_ah": 55,
    "cells": [{"resistance_mohm": 1.8, "voltage_v": 3.85}, {"resistance_mohm": 1.9, "voltage_v": 2.1}]
  },
  {
    "id": "S6", "type_name": "leaf-24", "cell_count": 2, "temperature_c": -4, "capacity_ah": 44,
    "cells": [{"resistance_mohm": 3.1, "voltage_v": 3.85}, {"resistance_mohm": 3.2, "voltage_v": 3.85}]
  }
]
