stet 56 sha384:658c0ceddce032c2ec93ad0d6c2df790ca35b82e3f3ce2910de0543e517042ed50e513aa28f6096ac7d51be6bb79e9c1

// The sites that the page may load from or send to. It checks each address against this as it runs (stet doc NEEDS, Pages).
limits site
  may connect to self

  // The screen may only read a season, by the methods that rules/secrecy.stet proves to give
  // nothing away. Nor can it deal the village again, or play a copy through to the chronicle.
  only site/src/rules/diary, site/src/rules/rivals, site/src/rules/chronicle may use site/src/rules/season.stet except site/src/rules/season.Season.jar, site/src/rules/season.Season.jars, site/src/rules/season.Season.earlier_jars, site/src/rules/season.Season.sky, site/src/rules/season.Season.allows
  only site/src/rules/dealer may use site/src/rules/luck.stet
  only site/src/rules/diary may use site/src/rules/dealer.Dealer.deal
  only site/src/game may use site/src/rules/diary.stet

ui site/
