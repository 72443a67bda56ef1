{
  "grid": { "columns": 24, "rows": 12, "cell_m": 1000, "walls": ["north", "south"] },
  "air": { "top_m": 1200, "mixing_m2_s": 120, "lid_leak_m_s": 0.002, "settling_m_s": 0.001 },
  "hookups": ["power", "gas"],
  "supplies": {
    "sub": { "hookup": "power", "spare_kw": 20000 },
    "west": { "hookup": "power", "spare_kw": 6000, "fed_by": "sub" },
    "center": { "hookup": "power", "spare_kw": 9000, "fed_by": "sub" },
    "east": { "hookup": "power", "spare_kw": 7500, "fed_by": "sub" }
  },
  "stoves": {
    "ger stove": { "heat_kw": 7, "smoke_g_per_hour": 9, "lighting_smoke_g": 45, "needs": [] },
    "wall stove": { "heat_kw": 12, "smoke_g_per_hour": 15, "lighting_smoke_g": 60, "needs": [] },
    "clean stove": { "heat_kw": 10, "smoke_g_per_hour": 4, "lighting_smoke_g": 15, "needs": [] },
    "electric heater": { "heat_kw": 5, "smoke_g_per_hour": 0, "needs": ["power"], "draws_kw": { "power": 5 } },
    "gas boiler": { "heat_kw": 14, "smoke_g_per_hour": 0.02, "needs": ["gas"] },
    "district heat": { "heat_kw": 10, "smoke_g_per_hour": 0, "needs": [] }
  },
  "firings": {
    "workers": [{ "from": 6, "to": 8 }, { "from": 18, "to": 1 }],
    "home all day": [{ "from": 6, "to": 10 }, { "from": 12, "to": 15 }, { "from": 17, "to": 1 }],
    "always": [{ "from": 0, "to": 24 }]
  },
  "upgrades": {
    "Clean stove": { "replaces": ["ger stove", "wall stove"], "stove": "clean stove", "cost": 1200000, "stock": 60000 },
    "Electric heater": { "replaces": ["ger stove", "wall stove"], "stove": "electric heater", "cost": 2800000 },
    "Gas boiler": { "replaces": ["ger stove", "wall stove"], "stove": "gas boiler", "cost": 4500000 }
  }
}
