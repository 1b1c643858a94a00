// The chronicler's words.
import ../rules/chronicle { Legacy }
import ../rules/judgment { Outcome }

pub data Epitaph { title: Literal, text: Literal }

pub table epitaph(legacy: Legacy) -> Epitaph {
  :beloved   => Epitaph { title: "The Beloved Keeper", text: "Not one bean went thirsty, and the village trusted you with its troubles. There will be children named after you." }
  :respected => Epitaph { title: "The Steady Keeper", text: "The beans came through, and on the whole people thought you fair. You'll be asked to keep the tank again." }
  :feared    => Epitaph { title: "The Hard Keeper", text: "The beans came through, but the village did not love you for it. People lower their voices as you pass." }
  :kindly    => Epitaph { title: "The Gentle Keeper", text: "People thought well of you, and say so over thin soup. Too much water never reached the tank." }
  :forgotten => Epitaph { title: "The Doubted Keeper", text: "The terraces browned, and the village never made up its mind about you. Someone else will hold the chalk next year." }
  :cursed    => Epitaph { title: "The Keeper of the Dry Year", text: "The terraces browned while the village turned its back on you. For years, a short measure will be called by your name." }
}

pub table title_of(outcome: Outcome) -> Str {
  :believed => "Rightly excused"
  :merciful => "Spared in need"
  :fooled   => "Fooled you"
  :caught   => "Rightly accused"
  :harsh    => "Punished in need"
  :wronged  => "Wrongly accused"
}
