{
  "caveats": [
    {"name": "ORCON", "short": "OC"},
    {"name": "NOFORN", "short": "NF"},
    {"name": "EXDIS"}
  ],
  "terms": [
    {"term": "safe house", "level": "C"},
    {"term": "Blue Heron", "level": "S"},
    {"term": "NIGHTJAR", "level": "TS"}
  ]
}
