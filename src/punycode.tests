// Python's punycode codec gave these.
test label {
  "ü"                            => "xn--tda"
  "müller"                       => "xn--mller-kva"
  "他们为什么不说中文"           => "xn--ihqwcrb4cv8a8dqg056pqjye"
  "почемужеонинеговорятпорусски" => "xn--b1abfaaepdrnnbgefbadotcwatmq2g4l"
  "3年b組金八先生"               => "xn--3b-ww4c5e180e575a65lsy2b"
  "pročprostěnemluvíčesky"       => "xn--proprostnemluvesky-uyb24dma41a"
  "ü😀ü-a"                       => "xn---a-wkaa31425d"
}

expect label("plain") == "plain"
expect label("ü".repeat(63)).is_ascii()
expect label("ü".repeat(64)) == "ü".repeat(64)
