test "a sample is known however it's written, and no other sign is taken for one" {
  for at, sample in signs {
    for text in [sample, sample.upper_ascii(), sample.lower_ascii(), " {sample}\n\n"] {
      expect find(text) == at
    }

    for text in ["{sample}!", "{sample}é", sample.replace("\n", " "), sample.lines()[0], ""] {
      expect not is_sample(text)
    }
  }
}
