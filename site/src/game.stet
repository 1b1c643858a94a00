// The season that's being played.
import ./rules/luck
import ./rules/season { Season }

pub var season = Season(luck.deal(7))
