// The recipes that the page comes with.
import ./recipe { Recipe, Stage }

pub const country_loaf = Recipe {
  id: 1,
  name: "Country loaf",
  stages: [
    Stage {
      id: 1,
      name: "Mix",
      note: "Mix 500 g flour, 360 g water, 100 g lively starter and 10 g salt. Press a lump the size of an egg into a narrow, straight jar, and keep it beside the bowl.",
      work_minutes: 15,
      wait: :rise,
      wait_minutes: 300,
      folds: 4,
      can_chill: true,
    },
    Stage {
      id: 2,
      name: "Shape",
      note: "Turn the dough out, pull it into a tight round, and lay it seam side up in a floured basket.",
      work_minutes: 15,
      wait: :proof,
      wait_minutes: 120,
      can_chill: true,
      max_fridge_hours: 24,
    },
    Stage {
      id: 3,
      name: "Preheat",
      note: "Heat the oven to 250 °C (475 °F), with a lidded pot inside.",
      work_minutes: 5,
      wait_minutes: 40,
    },
    Stage {
      id: 4,
      name: "Bake",
      note: "Score the loaf. Bake it for 20 minutes with the lid on, and 25 with it off, until it's deep brown.",
      work_minutes: 45,
      wait_minutes: 60,
    },
  ],
}

const focaccia = Recipe {
  id: 2,
  name: "Focaccia",
  stages: [
    Stage {
      id: 1,
      name: "Mix",
      note: "Mix 500 g flour, 410 g water, 100 g lively starter, 20 g olive oil and 10 g salt. Spoon a little into a narrow, straight jar.",
      wait: :rise,
      wait_minutes: 360,
      target_percent: 100,
      folds: 3,
      can_chill: true,
      max_fridge_hours: 36,
    },
    Stage {
      id: 2,
      name: "Pan",
      note: "Tip the dough into a well oiled pan, turn it over once, and coax it toward the corners.",
      wait: :proof,
      wait_minutes: 150,
    },
    Stage {
      id: 3,
      name: "Preheat",
      note: "Heat the oven to 230 °C (450 °F).",
      work_minutes: 5,
      wait_minutes: 20,
    },
    Stage {
      id: 4,
      name: "Dimple and bake",
      note: "Pour on more oil, press in deep dimples, scatter salt, and bake for 25 minutes.",
      work_minutes: 30,
      wait_minutes: 15,
    },
  ],
}

const tin_loaf = Recipe {
  id: 3,
  name: "Whole wheat tin loaf",
  stages: [
    Stage {
      id: 1,
      name: "Soak the flour",
      note: "Stir 500 g whole wheat flour into 400 g water, and cover it.",
      work_minutes: 5,
      wait_minutes: 40,
    },
    Stage {
      id: 2,
      name: "Mix",
      note: "Work in 100 g lively starter, 20 g honey and 10 g salt. Press a lump into a narrow, straight jar.",
      wait: :rise,
      wait_minutes: 240,
      target_percent: 50,
      folds: 2,
      fold_gap: 45,
      can_chill: true,
      max_fridge_hours: 12,
    },
    Stage {
      id: 3,
      name: "Shape",
      note: "Roll the dough into a log, and drop it into a buttered tin.",
      wait: :proof,
      wait_minutes: 120,
      can_chill: true,
    },
    Stage {
      id: 4,
      name: "Preheat",
      note: "Heat the oven to 220 °C (425 °F).",
      work_minutes: 5,
      wait_minutes: 20,
    },
    Stage {
      id: 5,
      name: "Bake",
      note: "Bake for 45 minutes, and turn the loaf out onto a rack.",
      work_minutes: 45,
      wait_minutes: 120,
    },
  ],
}

pub const usual_recipes: List<Recipe> = [country_loaf, focaccia, tin_loaf]
