{
  "retry_after": 5,
  "images": [
    {
      "name": "desktop-12",
      "revision": 1,
      "min_memory_mb": 2048,
      "requires": ["cpu:x86-64"],
      "incompatible": ["pci:1039:*"],
      "options": ["quiet"]
    },
    { "name": "desktop-11", "min_memory_mb": 1024, "requires": ["cpu:x86-64"] },
    { "name": "desktop-lite", "min_memory_mb": 256, "options": ["nomodeset"] }
  ],
  "workarounds": [
    { "component": "pci:10de:*", "images": ["desktop-12"], "options": ["nouveau.noaccel=1"] },
    { "component": "pci:14e4:4312", "options": ["b43.pio=1"] }
  ]
}
