// The bakery that a new visitor starts with.
import ./book { Book, Bread, Id, Kind, Line, Percent, Prep, Starter }

pub const country = 1
pub const baguette = 2
pub const seeded = 3
pub const rye = 4
pub const porridge_loaf = 5
pub const white_levain = 6
pub const rye_sour = 7
pub const seed_soaker = 8
pub const porridge = 9

pub fn bakery() -> Book {
  Book {
    breads: breads(),
    preps: preps(),
    starter: Starter {
      in_jar: 250,
      kept: 250,
      spare: 3_00,
      lines: [
        line(10, "Starter from the jar", :jar, 20_00),
        line(11, "White flour", :flour, 100_00),
        line(12, "Water", :water, 100_00),
      ],
    },
    mixer: 30_000,
    bowl_scrapings: 250,
    tub_scrapings: 40,
    next_id: 200,
  }
}

fn breads() -> List<Bread> {
  [
    Bread {
      id: country,
      name: "Country loaf",
      shape: :boule,
      ordered: 47,
      baked: 900,
      loss: 12_00,
      lines: [
        line(20, "White flour", :flour, 85_00),
        line(21, "Whole wheat flour", :flour, 15_00),
        line(22, "Water", :water, 72_00),
        line(23, "White levain", :prep(white_levain), 20_00),
        line(24, "Salt", :other, 2_20),
      ],
    },
    Bread {
      id: baguette,
      name: "Baguette",
      shape: :baguette,
      ordered: 80,
      baked: 280,
      loss: 20_00,
      lines: [
        line(30, "White flour", :flour, 100_00),
        line(31, "Water", :water, 66_00),
        line(32, "White levain", :prep(white_levain), 25_00),
        line(33, "Salt", :other, 2_20),
        line(34, "Malt", :other, 50),
      ],
    },
    Bread {
      id: seeded,
      name: "Seeded tin",
      shape: :tin,
      ordered: 24,
      baked: 800,
      loss: 10_00,
      lines: [
        line(40, "White flour", :flour, 60_00),
        line(41, "Whole wheat flour", :flour, 40_00),
        line(42, "Water", :water, 64_00),
        line(43, "White levain", :prep(white_levain), 20_00),
        line(44, "Seed soaker", :prep(seed_soaker), 36_00),
        line(45, "Salt", :other, 2_40),
      ],
    },
    Bread {
      id: rye,
      name: "Caraway rye",
      shape: :batard,
      ordered: 16,
      baked: 1_000,
      loss: 11_00,
      lines: [
        line(50, "Rye flour", :flour, 55_00),
        line(51, "White flour", :flour, 45_00),
        line(52, "Water", :water, 72_00),
        line(53, "Rye sour", :prep(rye_sour), 65_00),
        line(54, "Salt", :other, 2_60),
        line(55, "Caraway", :other, 1_50),
      ],
    },
    Bread {
      id: porridge_loaf,
      name: "Honey oat",
      shape: :boule,
      ordered: 20,
      baked: 750,
      loss: 12_00,
      lines: [
        line(60, "White flour", :flour, 100_00),
        line(61, "Water", :water, 58_00),
        line(62, "White levain", :prep(white_levain), 20_00),
        line(63, "Oat porridge", :prep(porridge), 42_00),
        line(64, "Honey", :other, 4_00),
        line(65, "Salt", :other, 2_50),
      ],
    },
  ]
}

fn preps() -> List<Prep> {
  [
    Prep {
      id: white_levain,
      name: "White levain",
      spare: 3_00,
      lines: [
        line(70, "White flour", :flour, 100_00),
        line(71, "Water", :water, 100_00),
        line(72, "Starter", :starter, 20_00),
      ],
    },
    Prep {
      id: rye_sour,
      name: "Rye sour",
      spare: 3_00,
      lines: [
        line(80, "Rye flour", :flour, 100_00),
        line(81, "Water", :water, 90_00),
        line(82, "Starter", :starter, 10_00),
      ],
    },
    Prep {
      id: seed_soaker,
      name: "Seed soaker",
      spare: 2_00,
      lines: [
        line(90, "Sunflower seeds", :other, 45_00),
        line(91, "Flax seeds", :other, 35_00),
        line(92, "Sesame seeds", :other, 20_00),
        line(93, "Water", :water, 90_00),
      ],
    },
    Prep {
      id: porridge,
      name: "Oat porridge",
      spare: 2_00,
      lines: [line(100, "Rolled oats", :other, 100_00), line(101, "Water", :water, 180_00)],
    },
  ]
}

pub fn line(id: Id, name: Str, kind: Kind, percent: Percent) -> Line {
  Line { id, name, kind, percent }
}
