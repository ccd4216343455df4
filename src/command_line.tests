test "--memory counts in powers of 1,024, and is 64M by default" {
  for (text, bytes) in [("64", 64), ("500K", 512_000), ("16M", 16_777_216), ("5G", 5_368_709_120)] {
    expect Memory.read(text)?.bytes == bytes
  }

  options = Pack { out: none, base: none, verbose: false, read_once: false, remove: false }
  expect options.memory.bytes == 67_108_864
}
