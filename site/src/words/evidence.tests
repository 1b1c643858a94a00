// What an inspection may say, when it finds nothing and when it finds some cups.
table wording(subject: Subject) -> (Str, Str) {
  :gauge  => ("The fog came in full.", "A dry gap cost #.")
  :net    => ("The net is whole.", "Tear mended: # lost.")
  :path   => ("The path is dry.", "# spilled.")
  :cellar => ("Nothing is hidden.", "# hidden.")
}

// A cellar holds the most, and twelve nights of 15 spare cups come to 180.
test "every finding is put in words that are true of it" {
  for subject in Subject.all {
    (nothing, something) = wording(subject)
    expect finding(subject, 0) == nothing
    expect finding(subject, 1) == something.replace("#", "1 cup")
    for count in 2..=180 {
      expect finding(subject, count) == something.replace("#", "{count} cups")
    }
  }
}
