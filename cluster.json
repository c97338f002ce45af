{
  "machines": [
    { "name": "oak", "processors": 64, "memory_gb": 512 },
    { "name": "elm", "processors": 16, "memory_gb": 128 }
  ]
}
