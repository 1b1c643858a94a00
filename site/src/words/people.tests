// An honest answer would become a lie if it were put in another's words.
test answer {
  :blames(:dry)     => "The fog went round us, keeper. The net hardly dripped."
  :blames(:torn)    => "Our net is torn. The fog blows straight through the hole."
  :blames(:spilled) => "I slipped on the way down, and the path drank it."
  :pleads(:fever)   => "There's fever in the house. We had to use more."
  :pleads(:guests)  => "We had cousins from the coast to stay, and they were thirsty."
  :pleads(:newborn) => "We're minding a newborn, and there's so much to wash."
  :pleads(:goat)    => "Our goat is ailing, and we can't lose her. She had some."
  :pleads(:thirst)  => "Your fine took our drinking water. We made up for it."
  :confesses        => "I won't lie to you. Times are hard, and we put some by in the cellar."
  :refuses          => "The jar is what it is. I've nothing more to say."
}

test gossip {
  :fever   => "have a fever in the house"
  :guests  => "have guests from the coast"
  :newborn => "are caring for a newborn"
  :goat    => "have a sick goat"
  :thirst  => "went to bed thirsty after your fine"
}
