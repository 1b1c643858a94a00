// Who the villagers are, and what they say. None of it depends on anything that the keeper can't
// see.
import ../rules/inquiry { Account, Manner }
import ../rules/judgment { Verdict }
import ../rules/luck { Hardship }
import ../rules/village { Family }

pub data Speaker { name: Literal, sketch: Literal }

// Each sketch hints at the family's `front`.
pub table speaker_of(family: Family) -> Speaker {
  :quispe => Speaker { name: "Inés", sketch: "scowls at friend and foe alike" }
  :rojas  => Speaker { name: "Tomás", sketch: "smiles whatever he thinks of you" }
  :mamani => Speaker { name: "Rosa", sketch: "wears her heart on her face" }
  :varela => Speaker { name: "Anselmo", sketch: "is a little warmer than he looks" }
  :choque => Speaker { name: "Luz", sketch: "is too polite to show all she feels" }
  :araya  => Speaker { name: "Nico", sketch: "is too young to pretend" }
}

pub table plural_of(family: Family) -> Str {
  :quispe => "Quispes"
  :rojas  => "Rojases"
  :mamani => "Mamanis"
  :varela => "Varelas"
  :choque => "Choques"
  :araya  => "Arayas"
}

pub table answer(account: Account) -> Str {
  :blames(:dry)     => "The fog went round us, keeper. The net hardly dripped."
  :blames(:torn)    => "Our net is torn. The fog blows straight through the hole."
  :blames(:spilled) => "I slipped on the way down, and the path drank it."
  :pleads(:fever)   => "There's fever in the house. We had to use more."
  :pleads(:guests)  => "We had cousins from the coast to stay, and they were thirsty."
  :pleads(:newborn) => "We're minding a newborn, and there's so much to wash."
  :pleads(:goat)    => "Our goat is ailing, and we can't lose her. She had some."
  :pleads(:thirst)  => "Your fine took our drinking water. We made up for it."
  :confesses        => "I won't lie to you. Times are hard, and we put some by in the cellar."
  :refuses          => "The jar is what it is. I've nothing more to say."
}

// The guilty and the innocent answer a verdict in the same words.
pub table reply(verdict: Verdict, manner: Manner) -> Str {
  :excuse | :open      => "Bless you, keeper. Come up for tea."
  :excuse | :civil     => "Thank you. We'll hope for a better night."
  :excuse | :wary      => "That's all? Well. Good morning, then."
  :excuse | :secretive => "Hm."
  :accuse | :open      => "You'd say that of us, in front of everyone?"
  :accuse | :civil     => "If that's your judgment, keeper. Here."
  :accuse | :wary      => "I knew it would come to this. Take it."
  :accuse | :secretive => "Take it, and choke on it."
}

pub table gossip(hardship: Hardship) -> Str {
  :fever   => "have a fever in the house"
  :guests  => "have guests from the coast"
  :newborn => "are caring for a newborn"
  :goat    => "have a sick goat"
  :thirst  => "went to bed thirsty after your fine"
}
