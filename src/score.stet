// The four stars. Nothing here is given the player's jots.
import ./descent { Descent }
import ./detective
import ./prose

pub data Score {
  named_picker: Bool,
  had_proof: Bool,  // whether the clues left just one person
  hints: Size,
  minutes: Size?,  // none if the player was hauled out
  par: Size,
}

pub fn Score.new(named_picker: Bool, descent: Descent, hints: Size, par: Size) -> Score {
  Score {
    named_picker,
    had_proof: detective.progress(descent.evidence) is :solved(_),
    hints,
    minutes: if descent.whereabouts is :hauled_out { none } else { descent.minute },
    par,
  }
}

pub type Star = named | proof | no_hints | within_par

pub fn Score.has(self, star: Star) -> Bool {
  @named_picker and match star {
    :named => true
    :proof => @had_proof
    :no_hints => @had_proof and @hints == 0
    :within_par => @had_proof and @minutes is some(spent) and spent <= @par
  }
}

pub fn Score.stars(self) -> Size { Star.all.count(star => @has(star)) }

const ranks: [Str; 5] = [
  "Bait",
  "Lucky Limpet",
  "Able Paddler",
  "Chief Winkler",
  "Grand Inspector of Buckets",
]

pub fn Score.tell(self) -> List<Text> {
  [
    Star.all.map(star => "  {if @has(star) { "*" } else { "-" }}  {@wording(star)}").join("\n"),
    "{@stars().with_noun("star", "stars")} out of {Star.all.size}. Your rank: {ranks[@stars()]}.",
  ]
}

fn Score.wording(self, star: Star) -> Text {
  match star {
    :named => "Named the picker"
    :proof => "...with proof"
    :no_hints => "...with proof and no hints (you asked for {@hints})"
    :within_par => {
      spent = @minutes.map(minutes => "you took {minutes}") else "you were hauled out"
      "...with proof and within par ({prose.minutes(@par)}: {spent})"
    }
  }
}
