// What an inspection may say, when it finds nothing and when it finds some cups.
table wording(subject: Subject) -> (Str, Str) {
  :gauge   => ("The fog came in full.", "A dry gap cost #.")
  :net     => ("The net is whole.", "Tear mended: # lost.")
  :path    => ("The path is dry.", "# spilled.")
  :cellar  => ("Nothing is hidden.", "# hidden.")
  :kitchen => ("There's no hardship.", "# extra for a fever.")
}

// A cellar holds the most, and twelve nights of 15 spare cups come to 180.
test "every finding is put in words that are true of it" {
  for subject in Subject.all {
    (nothing, something) = wording(subject)
    hardship: Hardship? = if subject == :kitchen { :fever } else { none }
    expect finding(Finding { subject, cups: 0 }) == nothing
    expect finding(Finding { subject, cups: 1, hardship }) == something.replace("#", "1 cup")
    for count in 2..=180 {
      expect finding(Finding { subject, cups: count, hardship })
        == something.replace("#", "{count} cups")
    }
  }
}

test "the kitchen names each hardship, even if no cup was drunk for it" {
  expect Hardship.all.map(hardship => finding(Finding { subject: :kitchen, cups: 0, hardship }))
    == ["a fever", "guests", "a newborn", "a sick goat", "thirst"].map(
      it => "0 cups extra for {it}."
    )
}
